import ./tempo { Beat, Mark }

fn gong(id: Int, bar: Bar = 1, pin: Size? = none) -> Passage {
  Passage { id, first_bar: bar, last_bar: bar, instrument: "Gong", sticks: :bow, hands: 2, pin }
}

// Bars 1 and 2 have four beats of half a second, and the rest have three of a second.
fn milliseconds_of(
  first_bar: Bar,
  first_beat: Beat,
  last_bar: Bar,
  last_beat: Beat?,
) -> (Int, Int) {
  var tour = Tour.blank()
  tour.tempo.set(Mark { bar: 1, beats: 4, bpm: 120 })
  tour.tempo.set(Mark { bar: 3, beats: 3, bpm: 60 })
  tour.save_passage(Passage { ..gong(1), first_bar, first_beat, last_bar, last_beat })
  cue = tour.problem().cues[0]
  (cue.start / 1000, cue.end / 1000)
}

test milliseconds_of {
  1, 1, 1, none    => (0, 2000)
  1, 2, 1, 2       => (500, 1000)
  2, 4, 3, 1       => (3500, 5000)
  3, 2, 4, none    => (5000, 10_000)
  3, 4, 3, 4       => (6000, 7000)
  9999, 1, 9999, 2 => (29_992_000, 29_994_000)
}
