// A score's tempo marks, and the meter that they give each bar and the speed of each beat.
import json { Json }

pub type Bar = Int where 1 <= it <= 9999, "Bars are numbered from 1 to 9999."
pub type Beat = Int where 1 <= it <= 32, "A bar has from 1 to 32 beats."
pub type Bpm = Int where 10 <= it <= 600, "A tempo is from 10 to 600 beats a minute."

// A gradual mark is an accelerando or a ritardando, which moves beat by beat to the next mark's
// tempo.
pub data Mark is Json { bar: Bar, beats: Beat, bpm: Bpm, is_gradual: Bool = false }

pub data TempoMap is Json { marks: List<Mark> }
  where marks.size > 0 and marks[0].bar == 1 and are_in_order(marks)

fn are_in_order(marks: [Mark]) -> Bool {
  every later in 0..marks.size {
    every earlier in 0..later { marks[earlier].bar < marks[later].bar }
  }
}

pub fn TempoMap.steady(beats: Beat, bpm: Bpm) -> TempoMap {
  TempoMap { marks: [Mark { bar: 1, beats, bpm }] }
}

// Returns the position of the mark that's in force, which is the latest one up to this bar.
fn TempoMap.in_force(self, bar: Bar) -> Size {
  claim result < @marks.size and @marks[result].bar <= bar
  claim every mark in @marks { mark.bar <= @marks[result].bar or mark.bar > bar }

  @marks.partition_point(mark => mark.bar <= bar) - 1
}

// A mark governs the bars from its own up to the next mark's.
pub spec fn TempoMap.governs(self, position: Size, bar: Bar) -> Bool {
  position < @marks.size
    and @marks[position].bar <= bar
    and (position + 1 == @marks.size or bar < @marks[position + 1].bar)
}

// A gradual change is a straight line over the beats from one mark's downbeat to the next's. A
// beat's tempo is the last whole number that the line has reached by the middle of that beat.
spec fn is_on_the_way(bpm: Bpm, bar: Bar, beat: Beat, from: Mark, to: Mark) -> Bool {
  moved = if from.bpm <= to.bpm { bpm - from.bpm } else { from.bpm - bpm }
  half_beats = 2 * (to.bar - from.bar) * from.beats
  middle = 2 * ((bar - from.bar) * from.beats + beat) - 1
  moved * half_beats <= (to.bpm - from.bpm).abs() * middle < (moved + 1) * half_beats
}

pub fn TempoMap.beats_in(self, bar: Bar) -> Beat {
  claim every i, mark in @marks {
    if @governs(i, bar) { result == mark.beats }
  }

  @marks[@in_force(bar)].beats
}

pub fn TempoMap.bpm_at(self, bar: Bar, beat: Beat) -> Bpm {
  require beat <= @beats_in(bar)
  claim every i, mark in @marks {
    if @governs(i, bar) {
      if mark.is_gradual and i + 1 < @marks.size {
        is_on_the_way(result, bar, beat, mark, @marks[i + 1])
      } else {
        result == mark.bpm
      }
    }
  }

  position = @in_force(bar)
  mark = @marks[position]
  next = @marks.get(position + 1) else return mark.bpm
  if not mark.is_gradual { return mark.bpm }
  (gone, beats) = ((bar - mark.bar) * mark.beats + beat - 1, (next.bar - mark.bar) * mark.beats)
  mark.bpm + (next.bpm - mark.bpm) * (2 * gone + 1) / (2 * beats)
}

// Adds a mark, in place of any that its bar had.
pub fn TempoMap.set(edit self, mark: Mark) {
  claim @marks.has(mark)
  claim every other: Mark {
    if other.bar != mark.bar { @marks.has(other) == (old @marks).has(other) }
  }

  position = @in_force(mark.bar)

  // allow(slow-guard): A score has few marks, and they change one at a time.
  if @marks[position].bar == mark.bar {
    @marks[position] = mark
  } else {
    @marks.insert(position + 1, mark)
  }
}

// The opening mark stays, since every bar needs a tempo.
pub fn TempoMap.remove(edit self, bar: Bar) {
  claim every mark: Mark {
    @marks.has(mark) == ((old @marks).has(mark) and (mark.bar != bar or bar == 1))
  }

  position = @in_force(bar)

  // allow(slow-guard): A score has few marks, and they change one at a time.
  if position > 0 and @marks[position].bar == bar { _ = @marks.remove(position) }
}

// Returns what a score would print at this mark, if the tempo moves gradually from there.
pub fn TempoMap.drift(self, position: Size) -> Text? {
  (mark, next) = (@marks[position], try @marks.get(position + 1))
  if not mark.is_gradual or next.bpm == mark.bpm { return none }
  if next.bpm > mark.bpm { "accel." } else { "rit." }
}
