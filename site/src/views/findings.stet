// Whether the piece can be played tonight, and if it can't, where and why.
import icons { Icon }
import ../rules/obstacles { reasons }
import ../rules/problem { Cue }
import ../rules/words
import ../state/selection
import ../state/session
import ./inspector { Inspector }
import ./trials { Trials }

pub view Findings() {
  <section class="findings" aria-label="Findings" tabindex="-1">
    <Verdict/>
    <div class="details" key={selection.passage_id}>
      if selection.position is some(position) {
        <Inspector position={position}/>
      } else {
        <Moments/>
      }
    </div>
  </section>
}

view Verdict() {
  (total, lost) = (session.problem.cues.size, session.uncovered.size)

  <header role="status" class.trouble={lost > 0}>
    <Icon name={if lost > 0 { icons.triangle_alert } else { icons.circle_check }}/>
    <div class="verdict">
      if total == 0 {
        <h2>"No passages yet"</h2>
        <p>"Add the first one under the timeline."</p>
      } else if lost == 0 {
        <h2>"Every passage is covered"</h2>
        <p>"{session.tour.players.size.with_noun("player", "players")} can play it here."</p>
      } else {
        <h2>"{total - lost} of {total} passages covered"</h2>
        <p>
          if session.solution.is_best {
            "No other sharing does better with this setup."
          } else {
            "This is the best found before the search was cut short."
          }
        </p>
      }
    </div>
  </header>
}

view Moments() {
  if not session.uncovered.is_empty() {
    <Trials/>
    <h3>"Impossible moments"</h3>
  }
  for cue in session.uncovered key cue.passage.id {
    <div class="moment">
      <button
        class="link"
        aria-label="Go to {words.title(cue.passage)}"
        on.click={selection.select(cue)}
      >
        {words.title(cue.passage)}
      </button>
      <Reasons cue={cue}/>
    </div>
  }
  <p class="hint">
    "Click a passage on the timeline to pin it to a player, or drag along the bars to watch the players move."
  </p>
}

pub view Reasons(cue: Cue) {
  <ul class="reasons">
    if not session.problem.hall.has(cue.passage.instrument) {
      <li>"It isn’t on this platform."</li>
    }
    for reason in reasons(session.plan, cue) {
      <li class="player-{reason.player}">
        <b>{session.tour.players[reason.player]}</b>
        if cue.passage.pin is not none { ", who is pinned to it," }
        " {reason.text}"
      </li>
    }
  </ul>
}
