// How times, distances and passages are written on the page.
import ./clock { second }
import ./score { Passage }
import ./tempo { TempoMap }

const tenth = second / 10

// Time that's needed is rounded up, and time that's available down, so neither flatters a plan.
pub fn needed(time: Int) -> Text { tenths(time.ceil_div(tenth)) }
pub fn available(time: Int) -> Text { tenths(time / tenth) }

fn tenths(count: Int) -> Text { "{count / 10}.{count % 10} s" }

pub fn stopwatch(time: Int) -> Text {
  seconds = time / second
  "{seconds / 60}:{(seconds % 60).zero_pad(2)}"
}

pub fn meters(centimeters: Int) -> Text { "{(F64(centimeters) / 100.0).to_fixed(1)} m" }

// A beat follows its bar after a colon, and is left out where the passage meets a bar line.
pub fn bar_range(entered: Passage, tempo: TempoMap) -> Text {
  passage = entered.as_played(tempo)
  from = if passage.first_beat == 1 {
    "{passage.first_bar}"
  } else {
    "{passage.first_bar}:{passage.first_beat}"
  }

  to = if passage.last_beat is some(beat) {
    "{passage.last_bar}:{beat}"
  } else {
    "{passage.last_bar}"
  }

  if from == to { from } else { "{from}–{to}" }
}

pub fn title(passage: Passage, tempo: TempoMap) -> Text {
  noun = if passage.first_bar == passage.last_bar { "bar" } else { "bars" }
  "{passage.instrument}, {noun} {bar_range(passage, tempo)}"
}

expect needed(2_010_000) == "2.1 s" and available(2_090_000) == "2.0 s"
expect stopwatch(65 * second) == "1:05" and meters(436) == "4.4 m"

test "a passage is named by its instrument and its bars" {
  whole = Passage { id: 1, first_bar: 3, last_bar: 3, instrument: "Gong", sticks: :bow, hands: 1 }
  tempo = TempoMap.steady(4, 100)
  expect title(whole, tempo) == "Gong, bar 3"
  expect title(Passage { ..whole, first_beat: 2, last_beat: 2 }, tempo) == "Gong, bar 3:2"
  expect title(Passage { ..whole, first_beat: 4, last_bar: 5 }, tempo) == "Gong, bars 3:4–5"
  expect title(Passage { ..whole, first_beat: 5, last_beat: 6 }, tempo) == "Gong, bar 3:4"
}
