// The usual instruments, with how each is drawn and played. Any other name can be used too.
import unicode
import ./score { Hands, Sticks }

pub type Shape =
  | wood_bars
  | metal_bars
  | small_bars
  | tubes
  | drum
  | bass_drum
  | toms
  | timpani
  | cymbal
  | gong
  | triangle
  | block
  | tray

pub data Instrument { name: Text, shape: Shape, sticks: Sticks, hands: Hands }

pub const instruments: List<Instrument> = [
  usual("Bass drum", :bass_drum, :large_beater, 1),
  usual("Bongos", :toms, :bare_hands, 2),
  usual("Castanets", :tray, :bare_hands, 2),
  usual("Clash cymbals", :cymbal, :bare_hands, 2),
  usual("Congas", :toms, :bare_hands, 2),
  usual("Cowbell", :block, :snare_sticks, 1),
  usual("Crotales", :small_bars, :brass_mallets, 1),
  usual("Cymbal", :cymbal, :soft_mallets, 2),
  usual("Glockenspiel", :small_bars, :brass_mallets, 2),
  usual("Gong", :gong, :large_beater, 1),
  usual("Marimba", :wood_bars, :medium_mallets, 2),
  usual("Snare drum", :drum, :snare_sticks, 2),
  usual("Tam-tam", :gong, :large_beater, 1),
  usual("Tambourine", :tray, :bare_hands, 2),
  usual("Temple blocks", :block, :hard_mallets, 2),
  usual("Tenor drum", :drum, :snare_sticks, 2),
  usual("Timpani", :timpani, :timpani_mallets, 2),
  usual("Tom-toms", :toms, :snare_sticks, 2),
  usual("Triangle", :triangle, :triangle_beater, 1),
  usual("Tubular bells", :tubes, :hammers, 1),
  usual("Vibraphone", :metal_bars, :soft_mallets, 2),
  usual("Woodblock", :block, :snare_sticks, 1),
  usual("Xylophone", :wood_bars, :hard_mallets, 2),
]

fn usual(name: Str, shape: Shape, sticks: Sticks, hands: Hands) -> Instrument {
  Instrument { name, shape, sticks, hands }
}

// Finds the instrument that a name mentions, so that "Small triangle" is a triangle.
pub fn look_up(name: Str) -> Instrument? {
  instruments
    .filter(known => unicode.lower(name).contains(unicode.lower(known.name)))
    .max_by(known => known.name.size)
}

expect look_up("Small triangle")?.shape == Shape.triangle
expect look_up("clash cymbals")?.sticks == Sticks.bare_hands and look_up("Anvil") is none
