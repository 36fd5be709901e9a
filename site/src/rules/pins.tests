// Pins that can all be kept, on pieces that are too busy for the search to finish.
import ./long_pieces { long_tour }
import ./score { Passage }
import ./sharing { solve }
import ./tempo { Bar }
import ./tour { Tour }

// A long tour's passages in a third of the bars, mostly for one hand, and with up to ten
// duplicates.
pub fn dense_tour(seed: Int, bars: Bar, players: Size) -> Tour {
  var tour = long_tour(seed, bars * 3)
  while tour.players.size < players { tour.add_player() }
  for passage in copy tour.passages {
    first_bar = passage.first_bar / 3 + 1
    last_bar = first_bar + (passage.last_bar - passage.first_bar) / 2
    hands = if passage.id % 3 > 0 { 1 } else { passage.hands }
    tour.save_passage(Passage { ..passage, first_bar, last_bar, hands })
  }

  played = tour.hall().placements.filter(placed => tour.calls_for(placed.instrument))
  tour.hall().placements = played
  for placed in played[..min(10, played.size)] { tour.hall().set_out(placed.instrument) }
  tour
}

// Pins one in every `stride` passages to the player who has it. Also returns how many that first
// plan leaves uncovered, which is a sharing that keeps all the pins.
pub fn pinned_as_planned(take tour: Tour, stride: Size) -> (Tour, Size) {
  first = solve(tour.problem()).plan
  for i, held in first.entries {
    if held is some(entry) and i % stride == 0 { tour.pin(entry.cue.passage.id, entry.player) }
  }

  (tour, first.uncovered().size)
}

fn lost_by_pinning(take tour: Tour, stride: Size) -> List<Passage> {
  plan = solve(pinned_as_planned(tour, stride).0.problem()).plan
  plan.uncovered_cues().map(cue => cue.passage).filter(passage => passage.pin is not none)
}

test "a passage stays covered when it's pinned to the player who has it" {
  set_time_limit(120s)
  expect lost_by_pinning(dense_tour(91, 20, 5), 2) == []
}

// The first plan shows that all these pins can be kept.
test "any share of a plan can be pinned, and no pin is lost" {
  set_time_limit(120s)
  (players, stride) = each((3, 1), (4, 2))
  expect lost_by_pinning(dense_tour(each(0..12), 100, players), stride) == []
}

test "a plan with pins isn't called the best if the one that they were taken from does better" {
  set_time_limit(120s)
  (seed, bars, players) = each((91, 20, 5), (8, 100, 3), (each(0..12), 20, 4))
  (tour, first_uncovered) = pinned_as_planned(dense_tour(seed, bars, players), each(1, 2))
  solution = solve(tour.problem())
  expect solution.plan.uncovered().size <= first_uncovered or solution.certainty == :cut_short
}
