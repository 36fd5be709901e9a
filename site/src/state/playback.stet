// The moment of the piece that's being shown.
import ./session

var wanted_time = 0
pub var is_playing = false

// An edit can shorten the piece while the playhead is near its end.
pub live time = min(@wanted_time, session.clock.length())
pub live position = session.clock.position_at(@time)

pub fn seek(to: Int) { @wanted_time = to.clamp(0, session.clock.length()) }

pub fn pause() { @is_playing = false }

pub fn play_or_pause() {
  if not @is_playing and @time == session.clock.length() { seek(0) }
  @is_playing = not @is_playing
}

task advance {
  run while @is_playing

  var last_frame = await Window.next_frame()
  while @time < session.clock.length() {
    now = await Window.next_frame()

    // A hidden tab gets no frames, so a long gap isn't counted.
    seek(@time + ((now - last_frame) * 1000.0).to_int_clamped(0, 500_000))
    last_frame = now
  }

  pause()
}
