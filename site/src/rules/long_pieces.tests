// Pieces of the size that an orchestra really tours: three players, twenty instruments, and nearly
// one passage for every two bars.
import random
import ./catalog
import ./floor { Spot }
import ./hall { Hall, Placement }
import ./problem { Limits }
import ./score { Passage }
import ./tempo { Bar, Mark, TempoMap }
import ./tour { Tour }

pub fn long_tour(seed: Int, bars: Bar) -> Tour {
  var rng = random.new(seed), tempo = TempoMap.steady(4, 100), passages = List<Passage>()
  for bar in 25..bars by 25 {
    is_gradual = rng.below(4) == 0
    tempo.set(Mark { bar, beats: 3 + rng.below(2), bpm: 60 + rng.below(100), is_gradual })
  }

  used = catalog.instruments[..20]
  for id in 0..bars * 9 / 20 {
    catalog.Instrument { name, sticks, hands, .. } = used[rng.below(used.size)]
    first_bar = 1 + rng.below(bars)
    last_bar = min(bars, first_bar + rng.below(8))
    passages.push(Passage { id, first_bar, last_bar, instrument: name, sticks, hands })
  }

  placements = List.filled_by(used.size, i => {
    spot = Spot { x: 100 + i % 7 * 190 + rng.below(60), y: 140 + i / 7 * 220 }
    Placement { instrument: used[i].name, spot }
  })

  hall = Hall { name: "Hall", width: 1400, depth: 700, placements }
  Tour("Symphony", tempo, passages, ["Ana", "Ben", "Chi"], Limits {}, [hall])
}
