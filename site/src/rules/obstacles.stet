// Says what keeps each player from a passage that the plan leaves uncovered.
import ./hall { Hall }
import ./options { options }
import ./plan { Plan }
import ./problem { Clash, Cue, Entry, Problem, Transition, clash }
import ./words

// Taking the cue by `option` would clash with `other`, which is in the plan.
data Obstacle { option: Entry, other: Entry, clash: Clash }

// `text` is the rest of a sentence that begins with the player's name.
pub data Reason { key player: Size, text: Text }

// Gives each player's nearest miss. There's none for a player whom a pin rules out, and there are
// none at all if the instrument isn't on the platform.
pub fn reasons(plan: Plan, cue: Cue) -> List<Reason> {
  choices = options(Problem { ..plan.problem, cues: [cue] })[0]
  var found = List<Reason>()
  for player in 0..plan.problem.players {
    theirs = choices.filter(option => option.player == player)
    if not theirs.is_empty() {
      found.push(Reason { player, text: nearest_miss(plan, theirs) })
    }
  }

  found
}

// If the plan has left out an option that clashes with nothing, a hand had no time to change.
fn nearest_miss(plan: Plan, choices: [Entry]) -> Text {
  obstacles = choices.filter_map(option => worst_obstacle(plan, option))
  match obstacles.min_by(obstacle => obstacle.severity()) {
    some(nearest) if obstacles.size == choices.size => nearest.describe(plan.problem.hall)
    else => "would never stand still for long enough to change sticks."
  }
}

fn worst_obstacle(plan: Plan, option: Entry) -> Obstacle? {
  obstacles = plan.entries.filter_map(held => {
    other = try held
    some(Obstacle { option, other, clash: try clash(option, other, plan.problem.limits) })
  })

  obstacles.max_by(obstacle => obstacle.severity())
}

fn Obstacle.severity(self) -> (Int, Int) {
  match @clash {
    :too_late(transition) => (0, -transition.spare())
    :spot_taken => (1, 0)
    :out_of_reach => (2, 0)
    :instrument_taken => (3, 0)
    :hands_full => (4, 0)
  }
}

fn Obstacle.describe(self, hall: Hall) -> Text {
  other = hall.label(@other.placement)
  match @clash {
    :too_late(transition) => {
      side = if @other.cue.start < @option.cue.start { "after" } else { "before" }
      "has {words.available(transition.gap)} {side} {other}, but needs {needs(transition)}."
    }
    :spot_taken => "has nowhere to stand, beside the player on {other}."
    :out_of_reach => "can’t reach it while playing {other}."
    :instrument_taken => "can’t use it while someone else is playing it."
    :hands_full => "has too few hands free while playing {other}."
  }
}

fn needs(transition: Transition) -> Text {
  var parts = List<Text>()
  if transition.walk > 0 { parts.push("{words.needed(transition.walk)} to walk") }
  if transition.change > 0 {
    parts.push("{words.needed(transition.change)} to change sticks")
  }

  parts.join(" and ")
}
