// The passages that the stage manager enters.
import json { Json }
import ./tempo { Bar, Beat, TempoMap }

pub type Hands = Int where 1 <= it <= 2

pub table Sticks  | label: Str {
  snare_sticks    | "snare sticks"
  hard_mallets    | "hard mallets"
  medium_mallets  | "medium mallets"
  soft_mallets    | "soft mallets"
  brass_mallets   | "brass mallets"
  timpani_mallets | "timpani mallets"
  large_beater    | "large beater"
  triangle_beater | "triangle beater"
  hammers         | "hammers"
  brushes         | "brushes"
  bow             | "bow"
  bare_hands      | "bare hands"
}

pub Sticks is Json

// A passage lasts from the start of its first beat to the end of its last. With no `last_beat`, it
// runs to the bar line. `pin` is the position of the only player who may be given it.
// `split_from` is the id of the passage that was entered, if this one was split off it.
pub data Passage is Json {
  key id: Int,
  first_bar: Bar,
  first_beat: Beat = 1,
  last_bar: Bar,
  last_beat: Beat? = none,
  instrument: Text,
  sticks: Sticks,
  hands: Hands,
  pin: Size? = none,
  split_from: Int? = none,
} where first_bar < last_bar or (first_bar == last_bar and first_beat <= (last_beat else 32))

// A change of meter can take away a beat that a passage names, and then its bar's last is played.
pub fn Passage.as_played(self, tempo: TempoMap) -> Passage {
  claim result.first_beat <= tempo.beats_in(@first_bar)
  claim (result.last_beat else 1) <= tempo.beats_in(@last_bar)

  Passage {
    ..self,
    first_beat: min(@first_beat, tempo.beats_in(@first_bar)),
    last_beat: @last_beat.map(beat => min(beat, tempo.beats_in(@last_bar))),
  }
}

pub fn Passage.is_pinned(self) -> Bool { @pin is not none }

// This is the same for all that was split from one passage.
pub fn Passage.origin(self) -> Int { @split_from else @id }

// The second half of a split may begin at any of the passage's bars but its first.
pub fn Passage.can_split_at(self, bar: Int) -> Bool { @first_bar < bar <= @last_bar }

// The first half keeps the passage's id. Both keep its pin, which was for all of its bars.
pub fn Passage.halves(self, bar: Bar, second_id: Int) -> (Passage, Passage) {
  require @can_split_at(bar)

  first = Passage { ..self, last_bar: bar - 1, last_beat: none }
  (first, Passage { ..self, id: second_id, first_bar: bar, first_beat: 1, split_from: @origin() })
}
