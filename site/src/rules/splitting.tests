// What a split does to the piece, and to how it's shared out.
import random
import ../helpers/edits { kept, split_at_random, with_random_pins }
import ../helpers/long_tours { dense_tour, long_tour }
import ../helpers/model { Origins, compare_hurried_with_longer, loss_of }
import ../helpers/problems { with_random_learners }
import ../helpers/small_tours { learned_tour, passage_on, tour_of, tour_with_offbeat_drum }
import ./attempt { Certainty }
import ./floor { Length }
import ./score { Passage }
import ./sharing { solve }
import ./tempo { Bar, Beat, Mark }
import ./tour { Tour }
import ./words

fn times_of(tour: Tour) -> List<(Int, Int)> {
  tour.problem().cues.map(cue => (cue.start / 1000, cue.end / 1000))
}

fn milliseconds_when_split_at(bar: Bar) -> List<(Int, Int)> {
  var tour = tour_with_offbeat_drum()
  tour.split_passage(0, bar)
  times_of(tour)
}

test milliseconds_when_split_at {
  2 => [(1000, 2000), (2000, 7000)]
  3 => [(1000, 4000), (4000, 7000)]
  4 => [(1000, 6000), (6000, 7000)]
}

test "the halves fill the passage's time, in a ritardando and with beats that its bars don't have" (
  first_beat: Beat,
  last_beat: Beat?,
) {
  drum = Passage { ..passage_on("Snare drum", 2, 5), first_beat, last_beat }
  var tour = tour_of(["Ana"], 1400, [("Snare drum", 200, 300)], [drum])
  tour.tempo.set(Mark { bar: 2, beats: 7, bpm: 133, is_gradual: true })
  tour.tempo.set(Mark { bar: 5, beats: 3, bpm: 47 })
  (whole, bar) = (tour.problem().cues[0], each(3..=5))
  line = tour.clock().measure(bar).start
  tour.split_passage(0, bar)
  expect tour.problem().cues.map(cue => (cue.start, cue.end))
    == [(whole.start, line), (line, whole.end)]
}

test "both halves keep the pin, and nothing else changes, even an instrument that nobody plays" {
  (gong, bell) =
    (passage_on("Gong", 3, 9, sticks: :bow, hands: 1, pin: 1), passage_on("Bell", 1, 9))
  places: List<(Str, Length, Length)> = [
    ("Gong", 200, 300), ("Cowbell", 400, 300), ("Bell", 900, 300),
  ]
  var tour = tour_of(["Ana", "Ben"], 1400, places, [gong, bell])
  tour.add_hall()
  halls = copy tour.halls
  tour.split_passage(0, 5)
  expect tour.halls == halls and tour.learned is none
  expect tour.passages == [
    Passage { ..gong, last_bar: 4 },
    Passage { ..gong, id: 2, first_bar: 5, split_from: 0 },
    Passage { ..bell, id: 1 },
  ]
}

test "a half stays a half through any edit, until it's deleted and entered again" {
  var tour = tour_with_offbeat_drum()
  tour.split_passage(0, 3)
  gong = Passage { ..passage_on("Gong", 20, 21, pin: 0), id: 1 }
  tour.enter_passage(gong)
  expect tour.passages[1] == Passage { ..gong, split_from: 0 }
  tour.delete_passage(1)
  tour.enter_passage(Passage { ..gong, id: tour.unused_id() })
  expect tour.passages[1].split_from is none
}

test "whoever learned a passage has learned both halves, and otherwise nobody has" {
  var tour = learned_tour()
  tour.save_passage(Passage { ..passage_on("Cowbell", 20, 21), id: tour.unused_id() })
  for (position, bar) in [(3, 21), (2, 2)] { tour.split_passage(position, bar) }
  lessons = tour.learned else panic("there's a record")
  expect tour.passages.map(
    passage => (words.title(passage, tour.tempo), lessons.get(passage.id)?.player)
  )
    == [
      ("Snare drum, bars 1–2", some(0)),
      ("Woodblock, bar 4", some(0)),
      ("Cowbell, bar 1", some(1)),
      ("Cowbell, bar 2", some(1)),
      ("Cowbell, bar 20", none),
      ("Cowbell, bar 21", none),
    ]
}

test "however soon the search stops, splitting takes nothing from the parts as they were kept" (
  seed: u8,
) {
  set_time_limit(120s)
  tour = split_at_random(kept(dense_tour(seed, 20, 3 + seed % 3)), seed)
  expect solve(tour.problem(), budget: 0).plan.is_as_learned()
}

test "nor does it on 400 bars" {
  set_time_limit(120s)
  seed = each(0..3)
  tour = split_at_random(kept(long_tour(seed, 400)), seed)
  expect tour.passages.size > 230 and solve(tour.problem()).plan.is_as_learned()
}

// Ana plays alone. Her walks from the gong are too long for any rest here.
fn alone_with(passages: [Passage]) -> Tour {
  places: List<(Str, Length, Length)> = [
    ("Drum", 200, 300), ("Block", 380, 300), ("Gong", 1300, 300),
  ]
  tour_of(["Ana"], 1400, places, passages)
}

fn played_in(tour: Tour, certainty: Certainty = :complete) -> List<Text> {
  solution = solve(tour.problem())
  expect solution.certainty == certainty
  solution.plan.part(0).map(entry => words.title(entry.cue.passage, tour.tempo))
}

test "two halves count as one, but two passages that were entered count as two" {
  gong = passage_on("Gong", 1, 5)
  var tour = alone_with([gong, passage_on("Drum", 1, 4)])
  tour.split_passage(1, 3)
  expect played_in(tour) == ["Gong, bars 1–5"]

  // The half keeps its place, and the passage that's entered doesn't take its id.
  tour.delete_passage(1)
  tour.save_passage(Passage { ..passage_on("Drum", 1, 2), id: tour.unused_id() })
  expect played_in(tour) == ["Drum, bars 1–2", "Drum, bars 3–4"]
}

test "of two sharings that lose as much, the one with less time unplayed is chosen" {
  var tour = alone_with([passage_on("Drum", 1, 8), passage_on("Block", 6, 8)])
  tour.split_passage(0, 7)
  expect played_in(tour) == ["Drum, bars 1–6", "Drum, bars 7–8"]
  tour.split_passage(0, 6)
  tour.save_passage(Passage { ..tour.passages[3], last_bar: 9 })
  expect played_in(tour) == ["Drum, bars 1–5", "Block, bars 6–9"]
}

// The drum's first half gives way to a longer pin, so the drum counts as lost in any case.
fn with_lost_drum(others: [Passage]) -> Tour {
  var tour = alone_with(
    [passage_on("Drum", 5, 8, hands: 1, pin: 0), passage_on("Block", 1, 5, pin: 0)] + others
  )
  tour.split_passage(0, 7)
  tour
}

test "a pinned half comes before any number of passages that aren't pinned" {
  tour = with_lost_drum([passage_on("Block", 7, 7), passage_on("Block", 8, 8)])
  expect played_in(tour, certainty: :time_in_doubt) == ["Block, bars 1–5", "Drum, bars 7–8"]
}

// She'd only get to the gong in time from just behind the block, where the drum is out of reach.
test "even if another pin has to be played from a different spot" {
  var tour =
    with_lost_drum([passage_on("Block", 7, 8, hands: 1, pin: 0), passage_on("Gong", 13, 13)])
  expect played_in(tour, certainty: :time_in_doubt)
    == ["Block, bars 1–5", "Drum, bars 7–8", "Block, bars 7–8"]
  tour.pin(4, none)
  expect played_in(tour) == ["Block, bars 1–5", "Block, bars 7–8", "Gong, bar 13"]
}

test "a learned half isn't taken from its learner for a passage that nobody learned" {
  var tour = kept(alone_with([passage_on("Drum", 1, 4)]))
  tour.save_passage(Passage { ..passage_on("Block", 1, 1, pin: 0), id: 1 })
  tour.save_passage(Passage { ..passage_on("Block", 4, 4), id: 2 })
  expect played_in(tour) == ["Block, bar 1", "Block, bar 4"]
  tour.split_passage(0, 3)
  expect played_in(tour, certainty: :time_in_doubt) == ["Block, bar 1", "Drum, bars 3–4"]
}

fn origins_in(tour: Tour) -> Origins {
  Map.of(tour.passages, passage => (passage.id, passage.origin()))
}

test "with halves, a hurried search that calls its answer the best isn't beaten" (seed: u8) {
  set_time_limit(120s)
  tour = split_at_random(long_tour(seed, 40), seed)
  compare_hurried_with_longer(tour.problem(), origins_in(tour))
}

test "with halves and clashing pins, keeping upsets nothing and learned parts cost no pin" (
  seed: u8,
) {
  set_time_limit(120s)
  var tour = split_at_random(with_random_pins(dense_tour(seed, 14, 3), seed, 1 + seed % 4), seed)
  afresh = solve(tour.problem(), budget: 0).plan
  learned = solve(with_random_learners(tour.problem(), seed), budget: 0).plan
  expect loss_of(learned, origins_in(tour)).0 <= loss_of(afresh, origins_in(tour)).0
  tour.keep_parts(afresh)
  expect solve(tour.problem(), budget: 0).plan.is_as_learned()
}
