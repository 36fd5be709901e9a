// The timeline's rows. A player's row has their right hand above their left.
import icons { Icon }
import ../rules/effort { is_tight }
import ../rules/problem { Cue }
import ../rules/route { Route, Span, Step }
import ../state/selection
import ../state/session
import ./changes { describe }

pub fn percent(time: Int) -> F64 { F64(time) * 100.0 / F64(session.clock.length()) }

pub view PlayerLane(player: Size, route: Route) {
  <div
    class="lane player-{player}"
    role="group"
    aria-label="{session.tour.players[player]}’s passages"
  >
    <div class="name"><span>{session.tour.players[player]}</span></div>
    for step in route.steps key step.entry.cue.passage.id {
      if step.walk.length() > 0 { <Stretch span={step.walk} class="walk-mark"/> }
      if step.change is some(change) { <Stretch span={change} class="change-mark"/> }
      <Block cue={step.entry.cue} class="grip-{step.entry.grip.name}"/>
      <ChangedMark cue={step.entry.cue} class.below={step.entry.grip == :left}/>
      if is_rushed(step) {
        <span class="tight-mark" style.left="{percent(step.entry.cue.start)}%">"!"</span>
      }
    }
  </div>
}

fn is_rushed(step: Step) -> Bool {
  (step.transition is some(rest) and is_tight(rest))
    or (step.early is some(early) and is_tight(early.transition))
}

view Stretch(span: Span, ...div) {
  <div style.left="{percent(span.start)}%" style.width="{percent(span.length())}%" ...></div>
}

pub view UncoveredLane() {
  live rows = stack(session.uncovered)

  // Each row has room above it for the marks, if any passage is dropped.
  live headroom = if session.changes.any(change => change.to is none) { 0.9 } else { 0.0 }
  live pitch = 1.5 + @headroom

  <div
    class="lane uncovered"
    role="group"
    aria-label="Uncovered passages"
    style.height="{F64(max(1, @rows.size)) * @pitch + 0.6}rem"
  >
    <div class="name"><span>"Uncovered"</span></div>
    for level, row in @rows key level {
      for cue in row key cue.passage.id {
        <Block cue={cue} style.top="{F64(level) * @pitch + @headroom + 0.35}rem"/>
        <ChangedMark cue={cue} style.top="{F64(level) * @pitch + 0.3}rem"/>
      }
    }
  </div>
}

// Puts each cue in the first row where it hides no other.
fn stack(cues: [Cue]) -> List<List<Cue>> {
  var rows = List<List<Cue>>()
  for cue in cues {
    match rows.find_where(row => not row.any(other => other.overlaps(cue))) {
      some(level) => rows[level].push(cue)
      none => rows.push([cue])
    }
  }

  rows
}

// This stands outside its passage's block, so that it takes no room from the name.
view ChangedMark(cue: Cue, ...span) {
  change = session.change_to(cue.passage.id) else return

  <span
    class="changed-mark"
    role="img"
    aria-label="Changed tonight: {describe(change)}"
    data-tip="{session.title_of(cue.passage)}: {describe(change)}"
    style.left="{percent(cue.start)}%"
    ...
  >
    <Icon name={icons.arrow_left_right}/>
  </span>
}

view Block(cue: Cue, ...button) {
  <button
    class="plain block"
    aria-label={session.title_of(cue.passage)}
    data-tip="{session.title_of(cue.passage)}, {cue.passage.sticks.label}"
    style.left="{percent(cue.start)}%"
    style.width="{percent(cue.length())}%"
    on.pointerdown={event.stop_propagation()}
    aria-pressed={selection.passage_id == cue.passage.id}
    on.click={selection.select(cue)}
    ...
  >
    if cue.passage.is_pinned() { <Icon name={icons.pin}/> }
    <span>{cue.passage.instrument}</span>
  </button>
}
