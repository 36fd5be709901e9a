// The piece from left to right in real time, so that a slow bar is a wide one.
import icons { Icon }
import page
import ../rules/clock { second }
import ../state/playback
import ../state/session
import ./lanes { PlayerLane, UncoveredLane, percent }
import ./transport { Transport }

const pixels_a_second = 8
const most_zoom = 256

// A zoom of 1 shows the whole piece. Until one is chosen, it's enough for the passages to be read.
var chosen_zoom: Int? = none
var window_width = Window.size().0
var is_scrubbing = false

live readable_zoom =
  (session.clock.length() / second * pixels_a_second).ceil_div(max(1, @window_width))

live zoom = (@chosen_zoom else @readable_zoom).clamp(1, most_zoom)
live current_bar = playback.position.0

pub view Timeline() {
  <section class="timeline" aria-label="Timeline">
    <Transport>
      <ul class="legend wide-only">
        <li><span class="walk-mark"></span>"Walk"</li>
        <li><span class="change-mark"></span>"Stick change"</li>
        <li><span class="tight-mark">"!"</span>"Under 1 s to spare"</li>
        if session.has_record {
          <li>
            <span class="changed-mark"><Icon name={icons.arrow_left_right}/></span>"Changed tonight"
          </li>
        }
      </ul>
      <button
        class="ghost icon"
        aria-label="Zoom out"
        disabled={@zoom == 1}
        on.click={@chosen_zoom = @zoom / 2}
      >
        <Icon name={icons.zoom_out}/>
      </button>
      <button
        class="ghost icon"
        aria-label="Zoom in"
        disabled={@zoom == most_zoom}
        on.click={@chosen_zoom = @zoom * 2}
      >
        <Icon name={icons.zoom_in}/>
      </button>
    </Transport>
    <div id="scroller"><Track/></div>
  </section>
}

view Track() {
  <div
    id="track"
    style.width="{100 * @zoom}%"
    on.pointerdown={
      @is_scrubbing = event.button == 0
      scrub(event)
    }
    on.pointermove={scrub(event)}
    on.pointerup={@is_scrubbing = false}
    on.pointercancel={@is_scrubbing = false}
  >
    <Ruler/>
    for player, route in session.routes key player { <PlayerLane player={player} route={route}/> }
    <UncoveredLane/>
    <div id="playhead" style.left="{percent(playback.time)}%"></div>
  </div>
}

fn scrub(event: PointerEvent) {
  if not @is_scrubbing { return }
  length = session.clock.length()
  playback.pause()
  playback.seek((event.x / event.width * F64(length)).to_int_clamped(0, length))
}

view Ruler() {
  measures = session.clock.measures
  stride = measures.size.ceil_div(max(1, @window_width / 26) * @zoom)

  <div class="ruler">
    for i in 0..measures.size by stride {
      <span class="bar" style.left="{percent(measures[i].start)}%">"{i + 1}"</span>
    }
    for i, mark in session.clock.tempo.marks key mark.bar {
      measure = measures.get(mark.bar - 1) else continue
      <span class="mark" style.left="{percent(measure.start)}%">
        {session.clock.tempo.drift(i) else "{mark.bpm} in {mark.beats}"}
      </span>
    }
  </div>
}

task keep_playhead_in_view {
  run while @zoom > 1 and not @is_scrubbing
  restart on @current_bar, @zoom

  await next_draw()
  frame = page.rect("#scroller") else return
  track = page.rect("#track") else return
  playhead = page.rect("#playhead") else return
  across = (playhead.x - frame.x) / frame.width
  if across < 0.1 or across > 0.9 {
    Window.scroll(
      "scroller",
      (playhead.x - track.x - frame.width / 5.0).to_int_clamped(0, 1 << 30),
      0,
    )
  }
}
