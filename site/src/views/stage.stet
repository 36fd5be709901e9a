// The platform, with a line under it for what each player is doing.
import ../rules/floor { distance }
import ../rules/problem { Entry }
import ../rules/route { Activity }
import ../rules/words
import ../state/playback
import ../state/session
import ./platform { Platform }

pub view Stage() {
  <section class="stage dark" aria-label="Platform">
    <header>
      <select
        aria-label="Tonight’s hall"
        value={session.tour.tonight}
        on.change={session.change(tour => tour.tonight = value)}
      >
        for i, hall in session.tour.halls key i { <option value="{i}">{hall.name}</option> }
      </select>
      <p>"Drag the instruments into place. A band joins two that one player can reach together."</p>
    </header>
    <Platform/>
    <ul class="doings">
      for player, route in session.routes key player {
        <li class="player-{player}">
          <strong>{session.tour.players[player]}</strong>
          <span>{describe(route.activity_at(playback.time))}</span>
        </li>
      }
    </ul>
  </section>
}

fn describe(activity: Activity) -> Text {
  match activity {
    :playing(entries) => "Playing {entries.map(instrument_of).join(" and ")}"
    :walking(step) =>
      "Walking {words.meters(distance(step.from, step.entry.spot))} to {instrument_of(step.entry)}"
    :changing(entry) => "Changing to {entry.cue.passage.sticks.label}"
    :waiting(entry) => "Next: {instrument_of(entry)} at bar {entry.cue.passage.first_bar}"
    :finished => "Tacet to the end"
  }
}

fn instrument_of(entry: Entry) -> Text { session.problem.hall.label(entry.placement) }
