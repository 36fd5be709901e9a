// Random tours that are too long or too busy for the search to finish.
import random
import ../rules/catalog
import ../rules/floor { Spot }
import ../rules/hall { Hall, Placement }
import ../rules/problem { Limits }
import ../rules/score { Passage }
import ../rules/tempo { Bar, Mark, TempoMap }
import ../rules/tour { Tour }

// It has three players, twenty instruments, and nearly one passage for every two bars.
pub fn long_tour(seed: Int, bars: Bar) -> Tour {
  var rng = random.new(seed), tempo = TempoMap.steady(4, 100), passages = List<Passage>()
  for bar in 25..bars by 25 {
    is_gradual = rng.below(4) == 0
    tempo.set(Mark { bar, beats: 3 + rng.below(2), bpm: 60 + rng.below(100), is_gradual })
  }

  used = catalog.instruments[..20]
  for id in 0..bars * 9 / 20 {
    catalog.Instrument { name, sticks, hands, .. } = used[rng.below(used.size)]
    first_bar = 1 + rng.below(bars)
    last_bar = min(bars, first_bar + rng.below(8))
    passages.push(Passage { id, first_bar, last_bar, instrument: name, sticks, hands })
  }

  placements = List.filled_by(used.size, i => {
    spot = Spot { x: 100 + i % 7 * 190 + rng.below(60), y: 140 + i / 7 * 220 }
    Placement { instrument: used[i].name, spot }
  })

  hall = Hall { name: "Hall", width: 1400, depth: 700, placements }
  Tour("Symphony", tempo, passages, ["Ana", "Ben", "Chi"], Limits {}, [hall])
}

// A long tour's passages in a third of the bars, mostly for one hand, and with up to ten
// duplicates.
pub fn dense_tour(seed: Int, bars: Bar, players: Size) -> Tour {
  var tour = long_tour(seed, bars * 3)
  while tour.players.size < players { tour.add_player() }
  for passage in copy tour.passages {
    first_bar = passage.first_bar / 3 + 1
    last_bar = first_bar + (passage.last_bar - passage.first_bar) / 2
    hands = if passage.id % 3 > 0 { 1 } else { passage.hands }
    tour.save_passage(Passage { ..passage, first_bar, last_bar, hands })
  }

  played = tour.hall().placements.filter(placed => tour.calls_for(placed.instrument))
  tour.hall().placements = played
  for placed in played[..min(10, played.size)] { tour.hall().set_out(placed.instrument) }
  tour
}
