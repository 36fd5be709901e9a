// An invented piece for five percussionists, which a first visit shows on tour with three.
import ./floor { Length, Spot }
import ./hall { Hall, Placement }
import ./problem { Limits }
import ./score { Hands, Passage, Sticks }
import ./tempo { Bar, Mark, TempoMap }
import ./tour { Tour }

pub fn sample_tour() -> Tour {
  halls = [corn_exchange(), playhouse(), cathedral()]
  Tour("Harbor Dances", tempo_map(), passages(), ["Ana", "Ben", "Chi"], Limits {}, halls)
}

fn tempo_map() -> TempoMap {
  TempoMap {
    marks: [
      Mark { bar: 1, beats: 4, bpm: 80 },
      Mark { bar: 9, beats: 4, bpm: 80, is_gradual: true },
      Mark { bar: 13, beats: 4, bpm: 120 },
      Mark { bar: 25, beats: 3, bpm: 60 },
      Mark { bar: 33, beats: 4, bpm: 150 },
    ],
  }
}

fn passages() -> List<Passage> {
  var all: List<Passage> = [
    bars(1, 3, "Tam-tam", :large_beater, 1),
    bars(2, 4, "Bass drum", :large_beater, 1),
    bars(1, 5, "Vibraphone", :soft_mallets, 2),
    bars(1, 2, "Tubular bells", :hammers, 2),
    bars(5, 8, "Glockenspiel", :brass_mallets, 1),
    bars(6, 8, "Triangle", :triangle_beater, 1),
    bars(7, 11, "Cymbal", :soft_mallets, 2),
    bars(8, 12, "Tom-toms", :snare_sticks, 2),
    bars(11, 16, "Xylophone", :hard_mallets, 2),
    bars(14, 23, "Snare drum", :snare_sticks, 2),
    bars(14, 18, "Bass drum", :large_beater, 1),
    bars(19, 22, "Triangle", :triangle_beater, 1),
    bars(18, 24, "Xylophone", :hard_mallets, 2),
    bars(22, 25, "Tam-tam", :large_beater, 1),
    bars(25, 27, "Woodblock", :snare_sticks, 1),
    bars(26, 28, "Snare drum", :brushes, 1),
    bars(27, 30, "Vibraphone", :bow, 2),
    bars(28, 31, "Cymbal", :soft_mallets, 2),
    bars(28, 29, "Tubular bells", :hammers, 1),
    bars(33, 37, "Tom-toms", :snare_sticks, 2),
    bars(34, 39, "Xylophone", :hard_mallets, 2),
    bars(36, 40, "Bass drum", :large_beater, 1),
    bars(39, 48, "Snare drum", :snare_sticks, 2),
    bars(42, 48, "Bass drum", :large_beater, 1),
    bars(43, 48, "Glockenspiel", :brass_mallets, 1),
    bars(44, 48, "Triangle", :triangle_beater, 1),
    bars(44, 48, "Tam-tam", :large_beater, 1),
  ]

  for i, edit passage in all { passage.id = i + 1 }
  all
}

fn bars(first_bar: Bar, last_bar: Bar, instrument: Str, sticks: Sticks, hands: Hands) -> Passage {
  Passage { id: 0, first_bar, last_bar, instrument, sticks, hands }
}

fn at(instrument: Str, x: Length, y: Length) -> Placement {
  Placement { instrument, spot: Spot { x, y } }
}

fn corn_exchange() -> Hall {
  placements: List<Placement> = [
    at("Tam-tam", 130, 140),
    at("Bass drum", 290, 140),
    at("Tom-toms", 510, 140),
    at("Snare drum", 720, 140),
    at("Woodblock", 850, 140),
    at("Tubular bells", 1080, 140),
    at("Cymbal", 150, 380),
    at("Vibraphone", 410, 380),
    at("Xylophone", 690, 380),
    at("Glockenspiel", 930, 380),
    at("Triangle", 1080, 380),
  ]

  Hall { name: "Corn Exchange", width: 1200, depth: 500, placements }
}

fn playhouse() -> Hall {
  placements: List<Placement> = [
    at("Tam-tam", 100, 140),
    at("Bass drum", 240, 140),
    at("Tom-toms", 400, 140),
    at("Snare drum", 550, 140),
    at("Woodblock", 690, 140),
    at("Tubular bells", 850, 140),
    at("Cymbal", 100, 380),
    at("Vibraphone", 290, 380),
    at("Xylophone", 530, 380),
    at("Glockenspiel", 740, 380),
    at("Triangle", 880, 380),
  ]

  Hall { name: "Playhouse", width: 1000, depth: 500, placements }
}

fn cathedral() -> Hall {
  placements: List<Placement> = [
    at("Tam-tam", 130, 160),
    at("Bass drum", 290, 160),
    at("Tom-toms", 620, 140),
    at("Snare drum", 980, 140),
    at("Woodblock", 1110, 140),
    at("Tubular bells", 1460, 160),
    at("Cymbal", 170, 440),
    at("Vibraphone", 520, 470),
    at("Xylophone", 900, 470),
    at("Glockenspiel", 1300, 440),
    at("Triangle", 1450, 440),
  ]

  Hall { name: "Cathedral", width: 1600, depth: 600, placements }
}
