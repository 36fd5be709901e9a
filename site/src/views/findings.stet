// Whether the piece can be played tonight, and if it can't, where and why.
import icons { Icon }
import ../state/selection
import ../state/session
import ./changes { Changes, KeepButtons }
import ./inspector { Inspector }
import ./reasons { Reasons }
import ./trials { Trials }

const best_as_learned = "No other sharing does better with these learned parts."

const time_in_doubt =
  "Only the time is in doubt: another sharing might tie with this one and leave less unplayed."

pub view Findings() {
  <section class="findings" aria-label="Findings" tabindex="-1">
    <Verdict/>
    <div class="details" key={selection.passage_id}>
      if selection.position is some(position) {
        <Inspector position={position}/>
      } else {
        <Moments/>
      }
    </div>
    <KeepButtons/>
  </section>
}

view Verdict() {
  (total, lost) = (session.problem.cues.size, session.uncovered.size)

  <header role="status" class.trouble={lost > 0}>
    <Icon name={if lost > 0 { icons.triangle_alert } else { icons.circle_check }}/>
    <div class="verdict">
      if total == 0 {
        <h2>"No passages yet"</h2>
        <p>"Add the first one under the timeline."</p>
      } else if lost == 0 {
        <h2>"Every passage is covered"</h2>
        <p>"{session.tour.players.size.with_noun("player", "players")} can play it here."</p>
        if session.has_record and session.solution.certainty == :complete {
          <p>{best_as_learned}</p>
        } else if session.has_record {
          <p>"The search was cut short, so there might be a sharing with fewer changes."</p>
        }
      } else {
        <h2>"{total - lost} of {total} passages covered"</h2>
        <p>
          match session.solution.certainty {
            :complete if session.has_record => "{best_as_learned}"
            :complete => "No other sharing does better with this setup."
            :time_in_doubt => "{time_in_doubt}"
            :cut_short => "This is the best found before the search was cut short."
          }
        </p>
      }
    </div>
  </header>
}

view Moments() {
  if session.has_record {
    <h3>"Changes tonight"</h3>
    <Changes/>
  }
  if not session.uncovered.is_empty() {
    <Trials/>
    <h3>"Impossible moments"</h3>
  }
  for cue in session.uncovered key cue.passage.id {
    <div class="moment">
      <button
        class="link"
        aria-label="Go to {session.title_of(cue.passage)}"
        on.click={selection.select(cue)}
      >
        {session.title_of(cue.passage)}
      </button>
      <Reasons cue={cue}/>
    </div>
  }
  <p class="hint">
    "Click a passage on the timeline to pin it to a player, or drag along the bars to watch the players move."
  </p>
}
