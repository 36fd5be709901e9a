// Turns bars and beats into time. Times are whole microseconds from the first downbeat, so that
// the rules can compare them exactly.
import ./tempo { Bar, Beat, Bpm, TempoMap }

pub const second = 1_000_000

pub data Measure { start: Int, beats: Beat, bpm: Bpm }

// This rounds up, so that three beats at 90 are enough for something that takes two seconds.
pub fn beat_length(bpm: Bpm) -> Int {
  claim (result - 1) * bpm < 60_000_000 <= result * bpm
  claim 100_000 <= result <= 6_000_000

  (60 * second).ceil_div(bpm)
}

pub fn Measure.end(self) -> Int { @start + @beats * beat_length(@bpm) }

// A beat that the bar doesn't have, as after a change of meter, counts as its last.
pub fn Measure.start_of(self, beat: Beat) -> Int {
  claim @start <= result < @end()

  @start + (min(beat, @beats) - 1) * beat_length(@bpm)
}

pub fn Measure.end_of(self, beat: Beat) -> Int {
  claim if beat >= @beats { result == @end() }

  @start_of(beat) + beat_length(@bpm)
}

// The time from the first downbeat until this many beats of a bar have gone by, worked out from the
// tempo marks alone. A bar can't give more beats than it has.
pub spec fn time_at(tempo: TempoMap, bar: Bar, beats: Int) -> Int {
  bar_line(tempo, bar) + min(beats, tempo.beats_in(bar)) * beat_length(tempo.bpm_in(bar))
}

spec fn bar_line(tempo: TempoMap, bar: Bar) -> Int {
  if bar == 1 { return 0 }
  bar_line(tempo, bar - 1) + tempo.beats_in(bar - 1) * beat_length(tempo.bpm_in(bar - 1))
}

pub type Clock { pub readonly tempo: TempoMap, pub readonly measures: List<Measure> }
  claim 1 <= @measures.size <= 9999 and @measures[0].start == 0
  // Each bar begins as the one before it ends, and has the meter and the tempo that are in force.
  claim every i in 1..@measures.size { @measures[i].start == @measures[i - 1].end() }
  claim every i in 0..@measures.size {
    @measures[i].beats == @tempo.beats_in(i + 1) and @measures[i].bpm == @tempo.bpm_in(i + 1)
  }

pub fn Clock.new(tempo: TempoMap, last_bar: Bar) -> Clock {
  claim result.tempo == tempo and result.measures.size == last_bar

  var measures = List<Measure>()
  for bar in 1..=last_bar {
    start = measures.last()?.end() else 0
    measures.push(Measure { start, beats: tempo.beats_in(bar), bpm: tempo.bpm_in(bar) })
  }

  Clock { tempo, measures }
}

pub fn Clock.measure(self, bar: Bar) -> Measure {
  require bar <= @measures.size
  claim result.start == bar_line(@tempo, bar)

  @measures[bar - 1]
}

pub fn Clock.length(self) -> Int { @measures[@measures.size - 1].end() }

// Returns the bar and the beat that are sounding. Outside the piece, that's its first or last beat.
pub fn Clock.position_at(self, time: Int) -> (Bar, Beat) {
  bar = max(1, @measures.partition_point(measure => measure.start <= time))
  measure = @measure(bar)
  (bar, ((time - measure.start) / beat_length(measure.bpm) + 1).clamp(1, measure.beats))
}
