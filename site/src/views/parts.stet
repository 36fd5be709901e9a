// Each player's running part, for the music stand.
import ../rules/effort { is_tight }
import ../rules/floor { distance }
import ../rules/options { spot_behind }
import ../rules/problem { Entry }
import ../rules/route { Route, Step }
import ../rules/words
import ../state/session

pub view Parts() {
  <div class="parts">
    for player, route in session.routes key player { <Part player={player} route={route}/> }
  </div>
}

view Part(player: Size, route: Route) {
  <article class="part player-{player}">
    <h2>
      {session.tour.players[player]} " "
      <small>"{session.tour.title} · {session.problem.hall.name}"</small>
    </h2>
    if route.steps.is_empty() { <p>"Tacet: there’s nothing to play."</p> }
    <ol>
      for step in route.steps key step.entry.cue.passage.id { <Line step={step}/> }
    </ol>
    if not session.uncovered.is_empty() {
      <p class="left-out">
        "Nobody plays: {session.uncovered.map(cue => words.title(cue.passage)).join("; ")}."
      </p>
    }
  </article>
}

view Line(step: Step) {
  passage = step.entry.cue.passage

  <li>
    if step.transition is some(transition) and (step.change is not none or step.walk.length() > 0) {
      <p class="before" class.tight={is_tight(transition)}>
        "{preparation(step)} ({words.available(transition.spare())} to spare)"
      </p>
    }
    <b>{words.bar_range(passage)}</b>
    <span>
      <strong>{session.problem.hall.label(step.entry.placement)}</strong>
      " · {passage.sticks.label}, {step.entry.grip.label}{stance(step.entry)}"
    </span>
  </li>
}

fn preparation(step: Step) -> Text {
  walk = words.meters(distance(step.from, step.entry.spot))
  if step.change is none { return "Walk {walk}" }
  change = "Change to {step.entry.cue.passage.sticks.label}"
  if step.walk.length() == 0 { change } else { "{change}, walk {walk}" }
}

// Says where to stand, if that isn't simply behind the instrument.
fn stance(entry: Entry) -> Text {
  (hall, reach) = (session.problem.hall, session.problem.limits.reach)
  if entry.spot == spot_behind(hall.placements[entry.placement].spot, reach) { return "" }
  neighbor = hall.label_near(entry.spot, except: entry.placement) else return ""
  ", standing toward {neighbor}"
}
