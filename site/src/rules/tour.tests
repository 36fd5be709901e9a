import json
import ./tempo { Beat, Mark }

fn gong(id: Int, pin: Size? = none) -> Passage {
  Passage { id, first_bar: 1, last_bar: 1, instrument: "Gong", sticks: :bow, hands: 2, pin }
}

// Bars 1 and 2 have four beats of half a second, and the rest have three of a second.
fn milliseconds_of(
  first_bar: Bar,
  first_beat: Beat,
  last_bar: Bar,
  last_beat: Beat?,
) -> (Int, Int) {
  var tour = Tour.blank()
  tour.tempo.set(Mark { bar: 1, beats: 4, bpm: 120 })
  tour.tempo.set(Mark { bar: 3, beats: 3, bpm: 60 })
  tour.save_passage(Passage { ..gong(1), first_bar, first_beat, last_bar, last_beat })
  cue = tour.problem().cues[0]
  (cue.start / 1000, cue.end / 1000)
}

test milliseconds_of {
  1, 1, 1, none    => (0, 2000)
  1, 2, 1, 2       => (500, 1000)
  2, 4, 3, 1       => (3500, 5000)
  3, 2, 4, none    => (5000, 10_000)
  3, 4, 3, 4       => (6000, 7000)
  9999, 1, 9999, 2 => (29_992_000, 29_994_000)
}

fn three_pinned() -> Tour {
  var tour = Tour.blank()
  for player in 0..3 { tour.save_passage(gong(player + 1, pin: player)) }
  tour
}

fn pins_without(player: Size) -> List<Text> {
  var tour = three_pinned()
  tour.remove_player(player)
  tour.passages.map(passage => passage.pin.map(pin => tour.players[pin]) else "nobody")
}

test pins_without {
  0 => ["nobody", "Player 2", "Player 3"]
  1 => ["Player 1", "nobody", "Player 3"]
  2 => ["Player 1", "Player 2", "nobody"]
}

fn read_back(from: Str, to: Str, is_first_version: Bool) -> Tour? {
  text = json.encode(three_pinned()).replace(from, to)
  json.try_decode<Tour>(if is_first_version { text.replace(`"stet_version":2,`, "") } else { text })
}

test "a piece that the first version saved still opens, without any pin to a missing player" {
  expect read_back(`"pin":2`, `"pin":2`, true) == three_pinned()
  expect read_back(`"pin":2`, `"pin":3`, true)?.passages.map(passage => passage.pin)
    == [some(0), some(1), none]
}

test "a piece with a repeated id, or a new one with a pin to nobody, isn't read" {
  expect read_back(`"id":2`, `"id":1`, each(true, false)) is none
  expect read_back(`"pin":2`, `"pin":3`, false) is none
}
