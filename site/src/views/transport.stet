import icons { Icon }
import ../rules/clock { second }
import ../rules/words
import ../state/playback
import ../state/session

const notch = second / 4

pub view Transport(children: view()) {
  (bar, beat) = playback.position
  length = session.clock.length()
  bpm = session.clock.tempo.bpm_at(bar, beat)

  <div class="transport">
    <button
      class="primary icon"
      aria-label={if playback.is_playing { "Pause" } else { "Play" }}
      on.click={playback.play_or_pause()}
    >
      <Icon name={if playback.is_playing { icons.pause } else { icons.play }}/>
    </button>
    <p class="position">
      <strong>"Bar {bar}, beat {beat}"</strong>
      <small>"{words.stopwatch(playback.time)} of {words.stopwatch(length)} · {bpm} bpm"</small>
    </p>
    <input
      type="range"
      aria-label="Position in the piece"
      aria-valuetext="Bar {bar}, beat {beat}"
      min="0"
      max={length.ceil_div(notch)}
      value={playback.time.ceil_div(notch)}
      on.input={playback.seek(value * notch)}
    />
    children()
  </div>
}
