// Turns bars and beats into time. Times are whole microseconds from the first downbeat, so that
// the rules can compare them exactly.
import ./tempo { Bar, Beat, Bpm, TempoMap }

pub const second = 1_000_000

// There's a tempo for each of the bar's beats.
pub data Measure { start: Int, tempos: List<Bpm> } where 1 <= tempos.size <= 32

// This rounds up, so that three beats at 90 are enough for something that takes two seconds.
pub fn beat_length(bpm: Bpm) -> Int {
  claim (result - 1) * bpm < 60_000_000 <= result * bpm
  claim 100_000 <= result <= 6_000_000

  (60 * second).ceil_div(bpm)
}

pub fn Measure.beats(self) -> Beat { @tempos.size }

fn Measure.time_after(self, beats: Size) -> Int { @start + @tempos[..beats].sum(beat_length) }

pub fn Measure.end(self) -> Int { @time_after(@beats()) }

// A beat that the bar doesn't have, as after a change of meter, counts as its last.
pub fn Measure.start_of(self, beat: Beat) -> Int {
  claim @start <= result < @end()

  @time_after(min(beat, @beats()) - 1)
}

pub fn Measure.end_of(self, beat: Beat) -> Int {
  claim if beat >= @beats() { result == @end() }

  @time_after(min(beat, @beats()))
}

// The time from the first downbeat until this many beats of a bar have gone by, worked out from the
// tempo marks alone. A bar can't give more beats than it has.
pub spec fn time_at(tempo: TempoMap, bar: Bar, beats: Int) -> Int {
  bar_line(tempo, bar) + time_into(tempo, bar, min(beats, tempo.beats_in(bar)))
}

spec fn bar_line(tempo: TempoMap, bar: Bar) -> Int {
  if bar == 1 { return 0 }
  bar_line(tempo, bar - 1) + time_into(tempo, bar - 1, tempo.beats_in(bar - 1))
}

spec fn time_into(tempo: TempoMap, bar: Bar, beats: Int) -> Int {
  range_list(0, beats).sum(gone => beat_length(tempo.bpm_at(bar, gone + 1)))
}

spec fn Measure.follows(self, tempo: TempoMap, bar: Bar) -> Bool {
  @tempos.size == tempo.beats_in(bar)
    and every gone, bpm in @tempos { bpm == tempo.bpm_at(bar, gone + 1) }
}

pub type Clock { pub readonly tempo: TempoMap, pub readonly measures: List<Measure> }
  claim 1 <= @measures.size <= 9999 and @measures[0].start == 0
  // Each bar begins as the one before it ends, and has the meter and the tempos that are in force.
  claim every i in 1..@measures.size {
    @measures[i].start == @measures[i - 1].start + @measures[i - 1].tempos.sum(beat_length)
  }
  claim every i, measure in @measures { measure.follows(@tempo, i + 1) }

pub fn Clock.new(tempo: TempoMap, last_bar: Bar) -> Clock {
  claim result.tempo == tempo and result.measures.size == last_bar

  var measures = List<Measure>()
  for bar in 1..=last_bar {
    start = measures.last()?.end() else 0
    tempos = List.filled_by(tempo.beats_in(bar), gone => tempo.bpm_at(bar, gone + 1))
    measures.push(Measure { start, tempos })
  }

  Clock { tempo, measures }
}

pub fn Clock.measure(self, bar: Bar) -> Measure {
  require bar <= @measures.size
  claim result.start == bar_line(@tempo, bar)
  claim every beats in 0..=result.beats() {
    result.tempos[..beats].sum(beat_length) == time_into(@tempo, bar, beats)
  }

  proof starts_on_time(self, bar)

  @measures[bar - 1]
}

proof fn starts_on_time(clock: Clock, bar: Bar) {
  require bar <= clock.measures.size
  claim clock.measures[bar - 1].start == bar_line(clock.tempo, bar)

  if bar > 1 { starts_on_time(clock, bar - 1) }
}

pub fn Clock.length(self) -> Int { @measures[@measures.size - 1].end() }

// Returns the bar and the beat that are sounding. Outside the piece, that's its first or last beat.
pub fn Clock.position_at(self, time: Int) -> (Bar, Beat) {
  claim if 0 <= time < @length() {
    time_at(@tempo, result.0, result.1 - 1) <= time < time_at(@tempo, result.0, result.1)
  }

  bar = max(1, @measures.partition_point(measure => measure.start <= time))
  measure = @measure(bar)
  var beat: Beat = 1
  while beat < measure.beats() and measure.end_of(beat) <= time {
    invariant time < 0 or time_at(@tempo, bar, beat - 1) <= time

    beat += 1
  }

  (bar, beat)
}
