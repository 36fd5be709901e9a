import ../helpers/long_tours { long_tour }
import ../helpers/outcomes { helps_by }
import ../helpers/problems { busy, cue_on, place, problem_of, with_random_learners }
import ./floor { Pace }
import ./options { options }
import ./problem { Milliseconds, clash }

test "a duplicate gets no credit just for being something to stand beside" {
  plan = solve(problem_of(1, [cue_on("Block", 0, 2), cue_on("Gong", 6, 8)])).plan
  expect solve(with_added(plan.problem, place("Drum", 550))).plan.uncovered().is_empty()
  expect benefit_of(plan, place("Drum", 550)) is none
  expect benefit_of(plan, place("Gong", 100))?.gain == Gain { pins: 0, passages: 1 }
}

fn expect_right_advice(plan: Plan, instrument: Str, spot: Spot) {
  expect benefit_of(plan, Placement { instrument, spot })
      .map(found => (found.gain.pins, found.gain.passages))
    == helps_by(plan, instrument, spot)
}

test "on a short piece with pins, a duplicate is offered just when it helps" (seed: u8) {
  set_time_limit(120s)
  plan = solve(busy(seed, 6)).plan
  for candidate in candidates(plan) {
    expect_right_advice(plan, candidate.instrument, candidate.spots[seed % candidate.spots.size])
  }
}

test "with learned parts, a duplicate is offered by the same test" (seed: u8) {
  set_time_limit(120s)
  plan = solve(with_random_learners(busy(seed, 6), seed)).plan
  for candidate in candidates(plan) {
    expect_right_advice(plan, candidate.instrument, candidate.spots[seed % candidate.spots.size])
  }
}

test "on a long piece with pins, whose search is cut short, each offer does what it says" {
  set_time_limit(120s)
  var tour = long_tour(7, 400)
  for id in 0..180 by 5 { tour.pin(id, id % 3) }
  solution = solve(tour.problem())
  expect solution.certainty == :cut_short

  var offers = 0
  for candidate in candidates(solution.plan)[..10] {
    (instrument, spot) = (candidate.instrument, candidate.spots[0])
    gained = benefit_of(solution.plan, Placement { instrument, spot })?.gain else continue
    expect (gained.pins, gained.passages) == helps_by(solution.plan, instrument, spot)
    offers += 1
  }

  expect offers >= 3
}

fn is_tried(all: [Candidate], moved: Size, beside: Size, problem: Problem) -> Bool {
  placements = problem.hall.placements
  spot = problem.hall.free_spot_near(placements[beside].spot) else panic("there's room")
  all.any(one => one.instrument == placements[moved].instrument and one.spots.has(spot))
}

test "wherever a walk is in a passage's way, each end of it is tried beside the other" (
  seed: u8,
  pace: Pace,
  change_ms: Milliseconds,
) {
  set_time_limit(120s)
  var problem = long_tour(seed, 30).problem()
  (problem.limits.pace, problem.limits.change_ms) = (pace, change_ms)
  plan = solve(problem, budget: 0).plan
  (tried, ways) = (candidates(plan), options(problem))
  for lost in plan.uncovered() {
    for way in ways[lost] {
      for other in plan.entries.filter_map(entry => entry) {
        if clash(way, other, problem.limits) is some(:too_late(between)) and between.walk > 0 {
          expect is_tried(tried, way.placement, other.placement, problem)
          expect is_tried(tried, other.placement, way.placement, problem)
        }
      }
    }
  }
}

// One hand plays the drum, and the walks leave the other no time to change for the second gong.
test "so is a walk that leaves no stop for a change of sticks" {
  cues: List<Cue> = [
    cue_on("Gong", 0, 1, hands: 1, pin: 0),
    cue_on("Drum", 22, 23, hands: 1, sticks: :bow, pin: 0),
    cue_on("Gong", 44, 45, sticks: :bow),
  ]

  var problem = problem_of(1, cues)
  problem.limits.pace = 25
  plan = solve(problem).plan
  expect plan.uncovered() == [2]
  expect is_tried(candidates(plan), 0, 2, problem) and is_tried(candidates(plan), 2, 0, problem)
}
