import ./examples { busy, cue_on, place, problem_of, with_random_learners }
import ./long_pieces { long_tour }

test "a duplicate gets no credit just for being something to stand beside" {
  plan = solve(problem_of(1, [cue_on("Block", 0, 2), cue_on("Gong", 6, 8)])).plan
  expect solve(with_added(plan.problem, place("Drum", 550))).plan.uncovered().is_empty()
  expect gain(plan, place("Drum", 550)) is none
  expect gain(plan, place("Gong", 100))?.gain == Gain { pins: 0, passages: 1 }
}

// Sets the instrument out as the stage manager would. Returns how many more pins are kept and how
// many more passages are covered, and whether anybody plays it.
fn really_gained(plan: Plan, instrument: Str, spot: Spot) -> ((Int, Int), Bool) {
  var problem = copy plan.problem
  problem.hall.placements.push(Placement { instrument, spot })
  before = plan.entries.filter_map(entry => entry)
  after = solve(problem).plan.entries.filter_map(entry => entry)
  pins = after.count(entry => entry.cue.passage.pin is not none)
    - before.count(entry => entry.cue.passage.pin is not none)

  is_played = after.any(entry => entry.placement == problem.hall.placements.size - 1)
  ((pins, after.size - before.size), is_played)
}

// Returns the two figures, if the duplicate helps by README.md's rule.
pub fn helps_by(plan: Plan, instrument: Str, spot: Spot) -> (Int, Int)? {
  (gained, is_played) = really_gained(plan, instrument, spot)
  if not is_played or gained <= (0, 0) { return none }
  if gained > really_gained(plan, "Empty stand", spot).0 { gained } else { none }
}

fn expect_right_advice(plan: Plan, instrument: Str, spot: Spot) {
  expect gain(plan, Placement { instrument, spot })
      .map(found => (found.gain.pins, found.gain.passages))
    == helps_by(plan, instrument, spot)
}

test "on a short piece with pins, a duplicate is offered just when it helps" (seed: u8) {
  set_time_limit(120s)
  plan = solve(busy(seed, 6)).plan
  for candidate in candidates(plan) {
    expect_right_advice(plan, candidate.instrument, candidate.spots[seed % candidate.spots.size])
  }
}

test "with learned parts, a duplicate is offered by the same test" (seed: u8) {
  set_time_limit(120s)
  plan = solve(with_random_learners(busy(seed, 6), seed)).plan
  for candidate in candidates(plan) {
    expect_right_advice(plan, candidate.instrument, candidate.spots[seed % candidate.spots.size])
  }
}

test "on a long piece with pins, whose search is cut short, each offer does what it says" {
  set_time_limit(120s)
  var tour = long_tour(7, 400)
  for id in 0..180 by 5 { tour.pin(id, id % 3) }
  solution = solve(tour.problem())
  expect not solution.is_best

  var offers = 0
  for candidate in candidates(solution.plan)[..10] {
    (instrument, spot) = (candidate.instrument, candidate.spots[0])
    gained = gain(solution.plan, Placement { instrument, spot })?.gain else continue
    expect (gained.pins, gained.passages) == helps_by(solution.plan, instrument, spot)
    offers += 1
  }

  expect offers >= 3
}
