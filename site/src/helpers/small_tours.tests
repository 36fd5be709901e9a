// Tours that are small enough to work out by hand.
import ../rules/floor { Length, Spot }
import ../rules/hall { Extent, Hall, Placement }
import ../rules/problem { Limits }
import ../rules/score { Hands, Passage, Sticks }
import ../rules/tempo { Bar, Mark, TempoMap }
import ../rules/tour { Tour }
import ./edits { learned_as_pinned }
import ./problems { cue_on, limits, place, small_hall }

// Bars 1 to 4 last 4 s each, and the rest 2 s. Players walk 1 m a second, and change sticks in 2 s.
// The drum and the block are neighbors, and the spot between them is 5.21 m from the gong's.
//
//   Ana   drum 0–8 s and block 4–8 s, then gong 16–20 s
//   Ben   bells 0–16 s
//   The drum at 18–20 s is uncovered: Ana is playing, and Ben would have to walk 8.21 m in 2 s.
pub fn small_tour() -> Tour {
  var hall = small_hall()
  hall.width = 1200
  hall.placements.push(place("Bells", 1000))
  tempo = TempoMap {
    marks: [Mark { bar: 1, beats: 4, bpm: 60 }, Mark { bar: 5, beats: 4, bpm: 120 }],
  }

  passages = [
    Passage { id: 1, first_bar: 1, last_bar: 2, instrument: "Drum", sticks: :brushes, hands: 1 },
    Passage { id: 2, first_bar: 5, last_bar: 6, instrument: "Gong", sticks: :bow, hands: 2 },
    Passage { id: 3, first_bar: 2, last_bar: 2, instrument: "Block", sticks: :hammers, hands: 1 },
    Passage { id: 4, first_bar: 1, last_bar: 4, instrument: "Bells", sticks: :hammers, hands: 2 },
    Passage { id: 5, first_bar: 6, last_bar: 6, instrument: "Drum", sticks: :hammers, hands: 1 },
  ]

  Tour("Study", tempo, passages, ["Ana", "Ben"], limits, [hall])
}

// A tour at 120 in 4 with the usual limits, in one hall that's 6 m deep.
pub fn tour_of(
  players: [Text],
  width: Extent,
  places: [(Str, Length, Length)],
  take passages: List<Passage>,
) -> Tour {
  for id, edit passage in passages { passage.id = id }
  placements = places.map(((instrument, x, y)) => Placement { instrument, spot: Spot { x, y } })
  hall = Hall { name: "Hall", width, depth: 600, placements }
  Tour("Study", TempoMap.steady(4, 120), passages, players, Limits {}, [hall])
}

pub fn passage_on(
  instrument: Str,
  first_bar: Bar,
  last_bar: Bar,
  sticks: Sticks = :snare_sticks,
  hands: Hands = 2,
  pin: Size? = none,
) -> Passage {
  Passage { id: 0, first_bar, last_bar, instrument, sticks, hands, pin }
}

// Tonight's hall is Home. The woodblock is further from the snare drum in Middle, and still further
// in Wide.
pub fn three_halls(players: [Text], passages: [Passage]) -> Tour {
  var tour = tour_of(players, 1400, [("Cowbell", 1020, 300), ("Snare drum", 200, 300)], passages)
  bare = copy tour.hall()
  var halls = List<Hall>()
  for (name, x) in [("Home", 420), ("Wide", 800), ("Middle", 600)] {
    block = Placement { instrument: "Woodblock", spot: Spot { x, y: 300 } }
    halls.push(Hall { ..bare, name, placements: bare.placements + [block] })
  }

  tour.halls = halls
  tour
}

// Ana learned the snare drum and then the woodblock at this bar, and Ben learned the cowbell.
pub fn learned_tour(woodblock_bar: Bar = 4) -> Tour {
  passages = [
    passage_on("Snare drum", 1, 2, pin: 0),
    passage_on("Woodblock", woodblock_bar, woodblock_bar, pin: 0),
    passage_on("Cowbell", 1, 2, pin: 1),
  ]

  learned_as_pinned(three_halls(["Ana", "Ben"], passages))
}

// Nobody learned the woodblock, which overlaps both Ana's snare drum and Ben's cowbell.
pub fn tour_with_new_woodblock() -> Tour {
  passages = [passage_on("Snare drum", 1, 2, pin: 0), passage_on("Cowbell", 9, 10, pin: 1)]
  var tour = learned_as_pinned(three_halls(["Ana", "Ben"], passages))
  tour.save_passage(Passage { ..passage_on("Woodblock", 2, 9), id: 2 })
  tour
}

// Ana plays alone, and learned the snare drum before two woodblocks were added.
pub fn tour_with_two_new_woodblocks() -> Tour {
  var tour = learned_as_pinned(three_halls(["Ana"], [passage_on("Snare drum", 1, 4)]))
  for bar in [1, 3] {
    tour.save_passage(Passage { ..passage_on("Woodblock", bar, bar), id: bar })
  }

  tour
}

// At 120 in 4, it's from 1 s to 7 s.
pub fn tour_with_offbeat_drum() -> Tour {
  drum = Passage { ..passage_on("Snare drum", 1, 4), first_beat: 3, last_beat: 2 }
  tour_of(["Ana"], 1400, [("Snare drum", 200, 300)], [drum])
}

// One player goes from the drum to the gong for a second, and is back with brushes six seconds
// later.
pub fn tour_with_detour() -> Tour {
  var tour = Tour.blank()
  for _ in 0..2 { tour.remove_player(0) }
  (tour.tempo, tour.limits) = (TempoMap.steady(1, 60), limits)
  for id, cue in [
    cue_on("Drum", 0, 2, hands: 1),
    cue_on("Gong", 8, 9, hands: 1, sticks: :bow),
    cue_on("Drum", 15, 17, hands: 1, sticks: :brushes),
  ] {
    tour.save_passage(Passage { ..cue.passage, id })
  }

  tour.halls = [small_hall()]
  tour
}
