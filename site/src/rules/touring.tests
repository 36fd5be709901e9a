// Learned parts, on pieces that are too long or too busy for the search to finish.
import random
import ../helpers/edits { Shift, kept, shifted, with_random_pins }
import ../helpers/long_tours { dense_tour, long_tour }
import ../helpers/model { compare_hurried_with_longer, loss_of }
import ../helpers/outcomes { upset, upset_by }
import ../helpers/problems { with_random_learners }
import ./sharing { solve }
import ./tour { Tour }

fn upset_without_record(tour: Tour, pins_learners: Bool) -> (Int, Int) {
  var afresh = copy tour
  afresh.forget_parts()
  if pins_learners {
    for id, lesson in tour.learned else Map() { afresh.pin(id, lesson.player) }
  }

  upset_by(solve(afresh.problem()).plan, tour)
}

test "on 400 bars, keeping upsets nothing, and a new layout no more than it would upset pins" {
  set_time_limit(120s)
  seed = each(0..15)
  tour = kept(long_tour(seed, 400))
  expect upset(tour) == (0, 0)
  for shift in Shift.all {
    moved = shifted(tour, shift, nudged: seed)
    expect upset(moved) <= upset_without_record(moved, true)
  }
}

test "on a busy piece too, a new layout upsets no more than it would upset pins" {
  set_time_limit(120s)
  (seed, players, shift) = each((1, 3, Shift.closer), (8, 3, Shift.wider), (4, 5, Shift.wider))
  tour = shifted(kept(dense_tour(seed, 60, players)), shift)
  expect upset(tour) <= upset_without_record(tour, true)
}

fn in_all(upsets: [(Int, Int)]) -> (Int, Int) {
  (upsets.sum(one => one.0), upsets.sum(one => one.1))
}

// README.md gives these figures, so change it with them.
test "over the 15 pieces of 400 bars, learned parts save most of the moves" {
  set_time_limit(120s)
  (shift, with_record, without) = each(
    (Shift.nudged, (5, 0), (22, 486)),
    (Shift.wider, (101, 53), (178, 897)),
    (Shift.closer, (0, 0), (188, 1161)),
  )

  tours = List.filled_by(15, seed => shifted(kept(long_tour(seed, 400)), shift, nudged: seed))
  expect tours.sum(tour => tour.learned?.size else 0) == 1876
  expect in_all(tours.map(upset)) == with_record
  expect in_all(tours.map(tour => upset_without_record(tour, false))) == without
}

test "however soon the search stops, keeping moves and drops nothing, in one hall after another" (
  seed: u8,
) {
  set_time_limit(120s)
  var tour = with_random_pins(dense_tour(seed, 20, 3 + seed % 3), seed, 1 + seed % 4)
  for shift in [Shift.wider, Shift.closer] {
    tour.keep_parts(solve(tour.problem(), budget: 0).plan)
    expect upset_by(solve(tour.problem(), budget: 0).plan, tour) == (0, 0)
    tour = shifted(tour, shift)
  }
}

test "however soon the search stops, learned parts cost no pin" (seed: u8) {
  set_time_limit(120s)
  problem = with_random_pins(dense_tour(seed, 20, 3 + seed % 3), seed, 1 + seed % 4).problem()
  learned = solve(with_random_learners(problem, seed), budget: 0)
  expect loss_of(learned.plan).0 <= loss_of(solve(problem, budget: 0).plan).0
}

test "with learned parts, a hurried search that calls its answer the best isn't beaten" (seed: u8) {
  set_time_limit(120s)
  problem = with_random_learners(with_random_pins(long_tour(seed, 40), seed, 6).problem(), seed)
  compare_hurried_with_longer(problem)
}
