// Pins that can all be kept, on pieces that are too busy for the search to finish.
import ../helpers/edits { pinned_as_planned }
import ../helpers/long_tours { dense_tour }
import ./score { Passage }
import ./sharing { solve }
import ./tour { Tour }
import ./words

fn lost_by_pinning(take tour: Tour, stride: Size) -> List<Passage> {
  plan = solve(pinned_as_planned(tour, stride).0.problem()).plan
  plan.uncovered_cues().map(cue => cue.passage).filter(passage => passage.pin is not none)
}

test "a passage stays covered when it's pinned to the player who has it" {
  set_time_limit(120s)
  expect lost_by_pinning(dense_tour(91, 20, 5), 2) == []
}

// The first plan shows that all these pins can be kept.
test "any share of a plan can be pinned, and no pin is lost" {
  set_time_limit(120s)
  (players, stride) = each((3, 1), (4, 2))
  expect lost_by_pinning(dense_tour(each(0..12), 100, players), stride) == []
}

// README.md gives this among its limits, so change it with this.
test "with a long reach and slow changes, a search that's cut short can still lose such a pin" {
  set_time_limit(120s)
  var tour = dense_tour(233, 20, 3)
  (tour.limits.reach, tour.limits.change_ms) = (150, 4000)
  expect lost_by_pinning(tour, 1).map(lost => words.title(lost, tour.tempo))
    == ["Bass drum, bars 8–10"]
}

test "a plan with pins isn't called the best if the one that they were taken from does better" {
  set_time_limit(120s)
  (seed, bars, players) = each((91, 20, 5), (8, 100, 3), (each(0..12), 20, 4))
  (tour, first_uncovered) = pinned_as_planned(dense_tour(seed, bars, players), each(1, 2))
  solution = solve(tour.problem())
  expect solution.plan.uncovered().size <= first_uncovered or solution.certainty == :cut_short
}
