import ./examples { cue_on, problem_of }
import ./options { options }

test "a proposal that breaks the rules is mended" {
  problem = problem_of(2, [cue_on("Drum", 0, 4), cue_on("Gong", 2, 6), cue_on("Block", 3, 4)])
  all = options(problem)
  all_to_first_player = all.map(choices => some(choices[0]))
  plan = Plan(problem, all, all_to_first_player)
  expect plan.cues_of(0) == [0] and plan.cues_of(1) == [1] and plan.uncovered() == [2]
}

test "a pin is kept even if the proposal leaves it out" {
  problem = problem_of(1, [cue_on("Drum", 0, 4), cue_on("Gong", 2, 6, pin: 0)])
  all = options(problem)
  expect Plan(problem, all, [some(all[0][0]), none]).uncovered() == [0]
}
