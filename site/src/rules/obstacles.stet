// Says what keeps each player from a passage that the plan leaves uncovered, or a learner from
// theirs.
import ./hall { Hall }
import ./options { options }
import ./plan { Plan }
import ./problem { Clash, Cue, Entry, Limits, Problem, Transition, clash }
import ./words

// Taking the cue by `option` would clash with `other`, which is in the plan.
data Obstacle { option: Entry, other: Entry, clash: Clash }

// `text` is the rest of a sentence that begins with the player's name.
pub data Reason { key player: Size, text: Text }

// Gives each player's nearest miss. There's none for a player whom a pin rules out, and there are
// none at all if the instrument isn't on the platform.
pub fn reasons(plan: Plan, cue: Cue) -> List<Reason> {
  reasons_among(plan.entries, cue, plan.problem)
}

// Gives just the learner's. It names nothing that would have given way to this cue, though such a
// passage may since have filled the gap.
pub fn learners_reason(plan: Plan, cue: Size) -> List<Reason> {
  problem = plan.problem
  others: List<Entry?> = List.filled_by(plan.entries.size, other => {
    gives_way = problem.standing(other).comes_after(problem.standing(cue))
    if other == cue or gives_way { none } else { plan.entries[other] }
  })

  reasons_among(others, problem.cues[cue], problem)
    .filter(reason => reason.player == problem.learner(cue))
}

// Returns the placements at the two ends of each walk that rules out one of these ways to play a
// cue. If a way clashes with nothing, that's any walk that leaves no time to change sticks.
pub fn walks_in_the_way(plan: Plan, ways: [Entry]) -> List<(Size, Size)> {
  limits = plan.problem.limits
  var found = List<(Size, Size)>()
  for way in ways {
    lacks_a_stop = worst_obstacle(plan.entries, way, limits) is none
    for held in plan.entries {
      other = held else continue
      if other.player != way.player or other.cue.overlaps(way.cue) { continue }
      between = Transition.in_either_order(way, other, limits)
      change = if lacks_a_stop { limits.change_time() } else { between.change }
      if between.walk > 0 and between.gap < between.walk + change {
        found.push((way.placement, other.placement))
      }
    }
  }

  found
}

fn reasons_among(entries: [Entry?], cue: Cue, problem: Problem) -> List<Reason> {
  choices = options(Problem { ..problem, cues: [cue] })[0]
  var found = List<Reason>()
  for player in 0..problem.players {
    theirs = choices.filter(option => option.player == player)
    if not theirs.is_empty() {
      found.push(Reason { player, text: nearest_miss(entries, theirs, problem) })
    }
  }

  found
}

// If the plan has left out an option that clashes with nothing, a hand had no time to change.
fn nearest_miss(entries: [Entry?], choices: [Entry], problem: Problem) -> Text {
  obstacles = choices.filter_map(option => worst_obstacle(entries, option, problem.limits))
  match obstacles.min_by(obstacle => obstacle.severity()) {
    some(nearest) if obstacles.size == choices.size => nearest.describe(problem.hall)
    else => "would never stand still for long enough to change sticks."
  }
}

fn worst_obstacle(entries: [Entry?], option: Entry, limits: Limits) -> Obstacle? {
  obstacles = entries.filter_map(held => {
    other = try held
    some(Obstacle { option, other, clash: try clash(option, other, limits) })
  })

  obstacles.max_by(obstacle => obstacle.severity())
}

fn Obstacle.severity(self) -> (Int, Int) {
  match @clash {
    :too_late(transition) => (0, -transition.spare())
    :spot_taken => (1, 0)
    :out_of_reach => (2, 0)
    :instrument_taken => (3, 0)
    :hands_full => (4, 0)
  }
}

fn Obstacle.describe(self, hall: Hall) -> Text {
  other = hall.label(@other.placement)
  match @clash {
    :too_late(transition) => {
      side = if @other.cue.start < @option.cue.start { "after" } else { "before" }
      "has {words.available(transition.gap)} {side} {other}, but needs {needs(transition)}."
    }
    :spot_taken => "has nowhere to stand, beside the player on {other}."
    :out_of_reach => "can’t reach it while playing {other}."
    :instrument_taken => "can’t use it while someone else is playing it."
    :hands_full => "has too few hands free while playing {other}."
  }
}

fn needs(transition: Transition) -> Text {
  var parts = List<Text>()
  if transition.walk > 0 { parts.push("{words.needed(transition.walk)} to walk") }
  if transition.change > 0 {
    parts.push("{words.needed(transition.change)} to change sticks")
  }

  parts.join(" and ")
}
