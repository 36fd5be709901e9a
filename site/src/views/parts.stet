// Each player's running part, for the music stand.
import ../rules/changes { part_lines }
import ../rules/effort { is_tight }
import ../rules/floor { distance }
import ../rules/options { is_behind }
import ../rules/problem { Entry, Transition }
import ../rules/route { Route, Step }
import ../rules/words
import ../state/session

pub view Parts() {
  <div class="parts">
    for player, route in session.routes key player { <Part player={player} route={route}/> }
  </div>
}

view Part(player: Size, route: Route) {
  <article class="part player-{player}">
    <h2>
      {session.tour.players[player]} " "
      <small>"{session.tour.title} · {session.problem.hall.name}"</small>
    </h2>
    if route.steps.is_empty() { <p>"Tacet: there’s nothing to play."</p> }
    <ol>
      for line in part_lines(session.plan, player) {
        match line.step {
          some(step) => <Line route={route} line={step}/>
          none => <NotTonight cue={line.cue}/>
        }
      }
    </ol>
    if not session.uncovered.is_empty() {
      <p class="left-out">
        "Nobody plays: {session.uncovered.map(cue => session.title_of(cue.passage)).join("; ")}."
      </p>
    }
  </article>
}

view Line(route: Route, line: Size) {
  step = route.steps.get(line) else return
  passage = step.entry.cue.passage

  <li>
    <EarlyChanges steps={route.early_changes(line, false)}/>
    if step.transition is some(transition) and preparation(step) is some(text) {
      <Direction text={text} transition={transition}/>
    }
    <EarlyChanges steps={route.early_changes(line, true)}/>
    <b>{words.bar_range(passage, session.tour.tempo)}</b>
    <span>
      <strong>{session.problem.hall.label(step.entry.placement)}</strong>
      " · {passage.sticks.label}, {step.entry.grip.label}{stance(step.entry)}"
      if session.change_to(passage.id) is not none { " " <mark>"New tonight"</mark> }
    </span>
  </li>
}

view NotTonight(cue: Size) {
  passage = (session.plan.problem.cues.get(cue) else return).passage
  player = session.plan.entries[cue].map(entry => session.tour.players[entry.player])

  <li class="not-tonight">
    "Not tonight: {session.title_of(passage)} ({player else "nobody"} plays it)"
  </li>
}

view EarlyChanges(steps: List<Step>) {
  for step in steps key step.entry.cue.passage.id {
    early = step.early else continue
    (bar, beat) = session.clock.position_at(early.start)
    sticks = step.entry.cue.passage.sticks
    <Direction
      text="From bar {bar}, beat {beat}, change the {early.side.label} to {sticks.label}"
      transition={early.transition}
    />
  }
}

view Direction(text: Str, transition: Transition) {
  <p class="before" class.tight={is_tight(transition)}>
    "{text} ({words.available(transition.spare())} to spare)"
  </p>
}

// Says what to do in the rest just before the step, if there's anything.
fn preparation(step: Step) -> Text? {
  walk = words.meters(distance(step.from, step.entry.spot))
  change = "Change to {step.entry.cue.passage.sticks.label}"
  match (step.change is not none and step.early is none, step.walk.length() > 0) {
    (true, true) => "{change}, walk {walk}"
    (true, false) => change
    (false, true) => "Walk {walk}"
    (false, false) => none
  }
}

// Says where to stand, if that isn't simply behind the instrument.
fn stance(entry: Entry) -> Text {
  hall = session.problem.hall
  if is_behind(entry.spot, hall.placements[entry.placement].spot) { return "" }
  neighbor = hall.label_near(entry.spot, except: entry.placement) else return ""
  ", standing toward {neighbor}"
}
