// The score's tempo marks, and the form that sets one.
import icons { Icon }
import ../rules/tempo { Bar, Beat, Bpm, Mark }
import ../state/session
import ./once_button { OnceButton }

pub view TempoMarks() {
  <div class="columns">
    <ul class="list marks" tabindex="-1">
      for i, mark in session.tour.tempo.marks key mark.bar {
        <li>
          <div>
            "Bar {mark.bar}: {mark.bpm} bpm in {mark.beats}"
            if session.tour.tempo.drift(i) is some(drift) { ", {drift} to the next mark" }
          </div>
          if mark.bar > 1 {
            <OnceButton
              class="ghost icon small"
              aria-label="Remove the mark at bar {mark.bar}"
              on.press={session.change(tour => tour.tempo.remove(mark.bar))}
            >
              <Icon name={icons.x}/>
            </OnceButton>
          }
        </li>
      }
    </ul>
    <MarkForm/>
  </div>
}

view MarkForm() {
  var bar: Bar? = none
  var beats: Beat? = session.tour.tempo.beats_in(1)
  var is_meter_typed = false
  var bpm: Bpm? = none
  var is_gradual = false

  fn follow_meter() {
    if not @is_meter_typed and @bar is some(bar) { @beats = session.tour.tempo.beats_in(bar) }
  }

  task keep_meter_in_step {
    restart on @bar, session.tour.tempo

    follow_meter()
  }

  fn entered() -> Mark? {
    Mark { bar: try @bar, beats: try @beats, bpm: try @bpm, is_gradual: @is_gradual }
  }

  // Late news from another tab may have changed the meter.
  fn submit() {
    session.catch_up()
    follow_meter()
    mark = entered() else return
    session.change(tour => tour.tempo.set(mark))
    (@bar, @is_meter_typed, @is_gradual) = (none, false, false)
  }

  <form on.submit={submit()}>
    <div class="fields">
      <label>"At bar" <input inputmode="numeric" required value={edit @bar}/></label>
      <label>"Beats a minute" <input inputmode="numeric" required value={edit @bpm}/></label>
      <label>
        "Beats in a bar"
        <input
          inputmode="numeric"
          required
          value={edit @beats}
          on.input={@is_meter_typed = @beats is not none}
        />
      </label>
    </div>
    <label>
      <input type="checkbox" checked={edit @is_gradual}/>"Move gradually to the next mark’s tempo"
    </label>
    <p class="muted">
      "This replaces any mark in the same bar. For a pause, give one bar a slow tempo."
    </p>
    <footer><button>"Set the tempo"</button></footer>
  </form>
}
