import ../helpers/problems { cue_on, problem_of, with_learners }
import ./options { options }

test "a proposal that breaks the rules is mended" {
  problem = problem_of(2, [cue_on("Drum", 0, 4), cue_on("Gong", 2, 6), cue_on("Block", 3, 4)])
  all = options(problem)
  all_to_first_player = all.map(choices => some(choices[0]))
  plan = Plan(problem, all, all_to_first_player)
  expect plan.cues_of(0) == [0] and plan.cues_of(1) == [1] and plan.uncovered() == [2]
}

test "a pin is kept even if the proposal leaves it out" {
  problem = problem_of(1, [cue_on("Drum", 0, 4), cue_on("Gong", 2, 6, pin: 0)])
  all = options(problem)
  expect Plan(problem, all, [some(all[0][0]), none]).uncovered() == [0]
}

fn proposal_for(players: [Size?], all: [List<Entry>]) -> List<Entry?> {
  List.filled_by(all.size, cue => all[cue].first_where(entry => entry.player == players[cue]))
}

fn mended(problem: Problem, players: [Size?]) -> List<Size?> {
  all = options(problem)
  Plan(problem, all, proposal_for(players, all)).entries.map(entry => entry?.player)
}

test "a learned passage comes before one that isn't, but after a pin" {
  (pin, first, second) = each((none, none, some(0)), (some(0), some(0), none))
  problem = problem_of(1, [cue_on("Drum", 0, 4, pin: pin), cue_on("Gong", 2, 6)])
  expect mended(with_learners(problem, [none, some(0)]), [some(0), none]) == [first, second]
}

// The first can only go back once the second has, and the second once the third has.
test "passages go back to their learners, until no more can" {
  problem = problem_of(4, [cue_on("Drum", 0, 4), cue_on("Gong", 0, 4), cue_on("Block", 0, 4)])
  learners: List<Size?> = [some(1), some(2), some(3)]
  expect mended(with_learners(problem, learners), [some(0), some(1), some(2)]) == learners
}
