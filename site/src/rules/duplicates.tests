import ./examples { cue_on, place, problem_of }

test "a duplicate gets no credit just for being something to stand beside" {
  plan = solve(problem_of(1, [cue_on("Block", 0, 2), cue_on("Gong", 6, 8)])).plan
  expect uncovered_with(plan.problem, place("Drum", 550)) == 0
  expect gain(plan, place("Drum", 550)) == 0
  expect gain(plan, place("Gong", 100)) == 1
}
