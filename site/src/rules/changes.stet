// How tonight's plan differs from the learned parts.
import ./plan { Plan }

// `cue` is a position in the plan. `from` is its learner and `to` is its player, if it has them.
pub data Change { key cue: Size, from: Size?, to: Size? }

// These are in playing order. There are none without a record.
pub fn changes_in(plan: Plan) -> List<Change> {
  claim if plan.problem.learned is none { result.is_empty() }
  claim every change in result {
    change.cue < plan.entries.size
      and change.from == plan.problem.learner(change.cue)
      and change.to == plan.entries[change.cue]?.player
      and change.from != change.to
  }

  claim every cue, held in plan.entries {
    plan.problem.learned is none
      or held?.player == plan.problem.learner(cue)
      or result.any(change => change.cue == cue)
  }

  claim every j in 0..result.size {
    every i in 0..j { result[i].cue < result[j].cue }
  }

  var found = List<Change>()
  if plan.problem.learned is none { return found }
  for cue, held in plan.entries {
    (from, to) = (plan.problem.learner(cue), held?.player)
    if from != to { found.push(Change { cue, from, to }) }
  }

  found
}

// One line of a printed part, for the cue at this position. `step` is its place among those that
// the player has tonight, and is none if they only learned it.
pub data PartLine { key cue: Size, step: Size? }

pub fn part_lines(plan: Plan, player: Size) -> List<PartLine> {
  claim every cue, held in plan.entries {
    result.any(line => line.cue == cue)
      == (held?.player == player or plan.problem.learner(cue) == player)
  }

  claim every line in result {
    match line.step {
      some(step) => plan.cues_of(player).get(step) == line.cue
      none => not plan.cues_of(player).has(line.cue)
    }
  }

  claim every j in 0..result.size {
    every i in 0..j { result[i].cue < result[j].cue }
  }

  played = plan.cues_of(player)
  var lines = List<PartLine>()
  for cue in 0..plan.entries.size {
    step: Size? = played.find(cue)
    if step is not none or plan.problem.learner(cue) == player {
      lines.push(PartLine { cue, step })
    }
  }

  lines
}

// A player's part is what they learned, less what the list takes from them, and with what it gives.
pub proof fn parts_are_as_learned_with_the_changes(plan: Plan, player: Size, cue: Size) {
  require plan.problem.learned is not none and cue < plan.entries.size
  require changes_in(plan) returns _

  spec is_taken = changes_in(plan).any(change => change.cue == cue and change.from == player)
  spec is_given = changes_in(plan).any(change => change.cue == cue and change.to == player)

  claim plan.cues_of(player).has(cue)
    == (is_given or (plan.problem.learner(cue) == player and not is_taken))
}
