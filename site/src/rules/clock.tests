import ./tempo { Mark }

fn fast_then_slow(is_gradual: Bool) -> TempoMap {
  TempoMap {
    marks: [Mark { bar: 1, beats: 4, bpm: 120, is_gradual }, Mark { bar: 4, beats: 3, bpm: 60 }],
  }
}

test "bars follow a change of tempo and meter" {
  clock = Clock(fast_then_slow(false), 5)
  expect clock.measures.map(measure => measure.start / second) == [0, 2, 4, 6, 9]
  expect clock.measure(2).start_of(2) == 2_500_000
  expect clock.measure(4).end_of(2) == 8 * second
  expect clock.length() == 12 * second
}

fn tempos_of(clock: Clock) -> List<List<Bpm>> { clock.measures.map(measure => measure.tempos) }

test "a ritardando slows each beat until the next mark" {
  clock = Clock(fast_then_slow(true), 5)
  expect tempos_of(clock)
    == [[118, 113, 108, 103], [98, 93, 88, 83], [78, 73, 68, 63], [60, 60, 60], [60, 60, 60]]
  expect clock.measure(4).start == 8265531
}

test "four bars of 4 from 60 to 120 take 11.16 s" {
  var tempo = TempoMap.steady(4, 60)
  tempo.set(Mark { bar: 2, beats: 4, bpm: 60, is_gradual: true })
  tempo.set(Mark { bar: 6, beats: 4, bpm: 120 })
  clock = Clock(tempo, 6)
  expect tempos_of(clock)[1..5]
    == [[61, 65, 69, 73], [76, 80, 84, 88], [91, 95, 99, 103], [106, 110, 114, 118]]
  expect (clock.measure(6).start - clock.measure(2).start + 5000) / 10_000 == 1116
}

test "a beat that the bar doesn't have counts as its last" {
  expect Clock(fast_then_slow(false), 4).measure(4).start_of(4) == 8 * second
}

test "a time outside the piece is its first or last beat" {
  clock = Clock(fast_then_slow(false), 5)
  expect clock.position_at(-5 * second) == (1, 1)
  expect clock.position_at(12 * second) == (5, 3)
}

test "a mark replaces the one in its bar, and the opening mark can't be removed" {
  var tempo = fast_then_slow(false)
  tempo.set(Mark { bar: 4, beats: 5, bpm: 70 })
  tempo.set(Mark { bar: 2, beats: 2, bpm: 90 })
  expect tempo.marks.map(mark => Int(mark.bpm)) == [120, 90, 70]
  for bar in [1, 2, 5] { tempo.remove(bar) }
  expect tempo.marks.map(mark => Int(mark.bar)) == [1, 4]
}

test "a beat's time leads back to that beat" (marks: List<Mark>, bar: Bar, beat: Beat) {
  var tempo = TempoMap.steady(4, 100)
  for mark in marks { tempo.set(mark) }
  clock = Clock(tempo, bar)
  measure = clock.measure(bar)
  expect clock.position_at(measure.start_of(beat)) == (bar, min(beat, measure.beats()))
  expect clock.position_at(measure.end_of(beat) - 1) == (bar, min(beat, measure.beats()))
}

test "a gradual change rounds each beat's tempo toward the earlier mark" {
  marks: List<Mark> = [
    Mark { bar: 1, beats: 4, bpm: 60, is_gradual: true },
    Mark { bar: 4, beats: 4, bpm: 70, is_gradual: true },
    Mark { bar: 7, beats: 4, bpm: 60, is_gradual: true },
  ]

  expect tempos_of(Clock(TempoMap { marks }, 8)) == [
    [60, 61, 62, 62], [63, 64, 65, 66], [67, 67, 68, 69], [70, 69, 68, 68], [67, 66, 65, 64],
    [63, 63, 62, 61], [60, 60, 60, 60], [60, 60, 60, 60],
  ]
}

// Counts through a score's first bars, and gives each beat's tempo by README.md's rule. It creeps
// from the earlier mark's tempo for as long as that doesn't cross the line.
fn counted_tempos(marks: [Mark], last_bar: Bar) -> List<Int> {
  var tempos = List<Int>()
  for i, mark in marks {
    until: Int = marks.get(i + 1)?.bar else last_bar + 1
    goal = if mark.is_gradual { marks.get(i + 1)?.bpm else mark.bpm } else { mark.bpm }
    beats = (until - mark.bar) * mark.beats
    for beat in 0..beats {
      line = F64(mark.bpm) + F64(goal - mark.bpm) * (F64(beat) + 0.5) / F64(beats)
      var bpm: Int = mark.bpm
      while F64(bpm + 1) <= line { bpm += 1 }
      while F64(bpm - 1) >= line { bpm -= 1 }
      tempos.push(bpm)
    }
  }

  tempos
}

type EarlyBar = Int where 1 <= it <= 12

test "every beat begins, ends and is found when counting through the score says" (
  written: List<(EarlyBar, Beat, Bpm, Bool)>,
) {
  var tempo = TempoMap.steady(4, 100)
  for (bar, beats, bpm, is_gradual) in written { tempo.set(Mark { bar, beats, bpm, is_gradual }) }
  (clock, tempos) = (Clock(tempo, 13), counted_tempos(tempo.marks, 13))
  var time = 0, counted = 0
  for bar in 1..=13 {
    for beat in 1..=tempo.beats_in(bar) {
      expect clock.measure(bar).start_of(beat) == time and clock.position_at(time) == (bar, beat)
      time += 60_000_000.ceil_div(tempos[counted])
      counted += 1
      expect clock.measure(bar).end_of(beat) == time and clock.position_at(time - 1) == (bar, beat)
    }
  }

  expect clock.length() == time and counted == tempos.size
}
