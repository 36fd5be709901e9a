// How far the search goes on pieces of the size that an orchestra really tours.
import random
import ../helpers/long_tours { long_tour }
import ../helpers/model { compare_hurried_with_longer }
import ./attempt { Certainty }
import ./catalog
import ./plan { Plan }
import ./sharing { solve }
import ./tempo { Bar }

// README.md gives these figures, so change it with them.
const long_budget = 4_000_000

test "the search is often cut short, and more often the longer the piece" {
  set_time_limit(120s)
  (bars, cut_short, time_in_doubt) = each<(Bar, Int, Int)>((50, 2, 2), (100, 9, 0), (400, 14, 1))
  found: List<Certainty> =
    List.filled_by(15, seed => solve(long_tour(seed, bars).problem()).certainty)
  expect found.count(one => one == :cut_short) == cut_short
  expect found.count(one => one == :time_in_doubt) == time_in_doubt
}

test "on 400 bars, a much longer search covers up to three more of the 180 passages" {
  set_time_limit(120s)
  (seed, usually, at_length) = each((0, 127, 128), (1, 119, 122), (10, 125, 128))
  problem = long_tour(seed, 400).problem()
  expect 180 - solve(problem).plan.uncovered().size == usually
  expect 180 - solve(problem, budget: long_budget).plan.uncovered().size == at_length
}

test "a hurried search that calls its answer the best isn't beaten by a longer one" (seed: u8) {
  set_time_limit(120s)
  compare_hurried_with_longer(long_tour(seed, 40).problem())
}

fn count_and_time(plan: Plan) -> (Int, Int) {
  (plan.uncovered().size, plan.uncovered_cues().sum(cue => cue.end - cue.start))
}

// A pin steers the search to another sharing, which could as well be played without the pin.
test "on 50 bars, no pin leads to a sharing that beats one that was called the best" {
  set_time_limit(120s)
  tour = long_tour(each(0..20), 50)
  found = solve(tour.problem())
  if found.certainty != :complete { return }
  for lost in found.plan.uncovered_cues() {
    for player in 0..tour.players.size {
      var pinned = copy tour
      pinned.pin(lost.passage.id, player)
      expect count_and_time(found.plan) <= count_and_time(solve(pinned.problem()).plan)
    }
  }
}
