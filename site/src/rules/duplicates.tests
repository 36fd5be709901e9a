import ./examples { busy, cue_on, place, problem_of }
import ./long_pieces { long_tour }

test "a duplicate gets no credit just for being something to stand beside" {
  plan = solve(problem_of(1, [cue_on("Block", 0, 2), cue_on("Gong", 6, 8)])).plan
  expect solve(with_added(plan.problem, place("Drum", 550))).plan.uncovered().is_empty()
  expect gain(plan, place("Drum", 550)) is none
  expect gain(plan, place("Gong", 100)) == 1
}

// Sets the instrument out as the stage manager would, and counts how many more are covered.
fn really_gained(plan: Plan, instrument: Str, spot: Spot) -> Int {
  var problem = copy plan.problem
  problem.hall.placements.push(Placement { instrument, spot })
  plan.entries.count(entry => entry is none)
    - solve(problem).plan.entries.count(entry => entry is none)
}

fn expect_right_advice(plan: Plan, instrument: Str, spot: Spot) {
  gained = really_gained(plan, instrument, spot)
  helps = gained > 0 and gained > really_gained(plan, "Empty stand", spot)
  expect gain(plan, Placement { instrument, spot }) == if helps { Size.of(gained) } else { none }
}

test "on a short piece with pins, a duplicate is offered just when it helps" (seed: u8) {
  set_time_limit(120s)
  plan = solve(busy(seed, 6)).plan
  for candidate in candidates(plan) {
    expect_right_advice(plan, candidate.instrument, candidate.spots[seed % candidate.spots.size])
  }
}

test "on a long piece with pins, whose search is cut short, each offer does what it says" {
  set_time_limit(120s)
  var tour = long_tour(7, 400)
  for id in 0..180 by 5 { tour.pin(id, id % 3) }
  solution = solve(tour.problem())
  expect not solution.is_best

  var offers = 0
  for candidate in candidates(solution.plan)[..10] {
    (instrument, spot) = (candidate.instrument, candidate.spots[0])
    gained = gain(solution.plan, Placement { instrument, spot }) else continue
    expect gained == really_gained(solution.plan, instrument, spot)
    offers += 1
  }

  expect offers >= 3
}
