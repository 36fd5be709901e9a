// Of two sharings that tie on everything before it, the one with less time unplayed wins.
import test_tabs { BrowserTab, css, open_tab }
import ../helpers/browsing { headline, open_tour, saved_tour, settled_rows, split, uncovered }
import ../helpers/edits { kept, shifted }
import ../helpers/long_tours { long_tour }
import ../helpers/small_tours { passage_on, tour_of }
import ../rules/floor { Length }
import ../rules/score { Passage }
import ../rules/tempo { Bar }
import ../rules/tour { Tour }
import ../rules/words

with test_tabs

const certain = "No other sharing does better with this setup."
const certain_as_learned = "No other sharing does better with these learned parts."
const triangle = "Triangle, bars 19–22"
const xylophone = "Xylophone, bars 18–24"
const bells = "Tubular bells, bars 28–29"
const toms = "Tom-toms, bars 33–37"
const snare_drum = "Snare drum, bars 39–48"

// The sample opens at the Corn Exchange, and isn't saved until something changes.
fn sample_at(hall: Str) -> BrowserTab {
  tab = open_tab("/")
  for name in ["Playhouse", hall] { tab.type("Tonight’s hall", name) }
  tab
}

fn milliseconds_unplayed(tab: BrowserTab) -> Int {
  (tour, lost) = (saved_tour(tab), uncovered(tab))
  cues = tour.problem().cues.filter(cue => lost.has(words.title(cue.passage, tour.tempo)))
  cues.sum(cue => cue.end - cue.start) / 1000
}

test "wherever the xylophone is split, it's still played, with or without kept parts" {
  set_time_limit(120s)
  (bar, is_kept) = (each(19..=24), each(false, true))
  tab = sample_at("Playhouse")
  if is_kept { tab.click("Keep these parts") }
  split(tab, xylophone, "{bar}")
  expect headline(tab) == "26 of 28 passages covered" and uncovered(tab) == [triangle, bells]
  expect tab.is_visible("Everyone plays what they learned") == is_kept
  expect tab.is_visible(if is_kept { certain_as_learned } else { certain })
}

test "a cut doesn't lose the long snare drum in place of something shorter" {
  set_time_limit(120s)
  (cut, covered, seconds) =
    each((bells, 24, 16), ("Vibraphone, bars 27–30", 24, 16), ("Cymbal, bars 28–31", 23, 22))

  tab = sample_at("Corn Exchange")
  tab.click("Delete {cut}")
  expect headline(tab) == "{covered} of 26 passages covered"
  lost = uncovered(tab)
  expect not lost.has(snare_drum) and milliseconds_unplayed(tab) == seconds * 1000
  if covered == 24 {
    expect lost == [triangle, toms] or lost == [triangle, "Bass drum, bars 36–40"]
  }
}

test "at the Cathedral, a xylophone gives way to tom-toms that are 0.4 s longer" {
  set_time_limit(120s)
  lost: List<Text> = ["Xylophone, bars 11–16", triangle, bells, snare_drum]
  tab = sample_at("Cathedral")
  expect headline(tab) == "23 of 27 passages covered" and uncovered(tab) == lost
  expect (milliseconds_unplayed(tab) + 50) / 100 == 424
  split(tab, xylophone, "20")
  expect headline(tab) == "24 of 28 passages covered" and uncovered(tab) == lost
}

test "the sample's sharing is the best in every hall" {
  set_time_limit(120s)
  tab = sample_at("Corn Exchange")
  expect uncovered(tab) == [triangle, bells, toms] and milliseconds_unplayed(tab) == 22_000
  expect tab.is_visible(certain)
  tab.type("Tonight’s hall", "Playhouse")
  expect uncovered(tab) == [triangle, bells] and milliseconds_unplayed(tab) == 14_000
  expect tab.is_visible(certain)
  tab.type("Tonight’s hall", "Cathedral")
  expect tab.is_visible(certain)
  tab.click("Tour")
  expect settled_rows(tab).count(row => row.ends_with("Complete")) == 3
}

test "if only the time is in doubt, the verdict and the Tour tab say so, with or without parts" {
  set_time_limit(120s)
  tab = open_tour(each(long_tour(12, 50), shifted(kept(long_tour(131, 100)), :wider)))
  expect tab.texts(css(".verdict p")) == [
    "Only the time is in doubt: another sharing might tie with this one and leave less unplayed.",
  ]

  tab.click("Tour")
  expect settled_rows(tab)[0].split_text(" | ").list()[2] == "Time in doubt"
}

fn drum_and_gong(gong_x: Length, passages: [Passage]) -> Tour {
  tour_of(["Ana"], 1400, [("Snare drum", 200, 300), ("Gong", gong_x, 300)], passages)
}

// The gong lasts 4.5 s, and the second snare drum 4 s.
fn with_longer_gong(gong_x: Length, bar: Bar) -> Tour {
  gong = Passage { ..passage_on("Gong", bar, bar + 2), last_beat: 1 }
  drum_and_gong(gong_x, [passage_on("Snare drum", 1, 2), passage_on("Snare drum", 12, 13), gong])
}

test "half a second of music is worth a walk of 11 m, but not a pin" {
  tab = open_tour(with_longer_gong(1300, 12))
  expect uncovered(tab) == ["Snare drum, bars 12–13"] and tab.is_visible(certain)
  tab.click("Go to Snare drum, bars 12–13")
  tab.type("Pin to", "Ana")
  expect uncovered(tab) == ["Gong, bars 12–14:1"]
}

test "two short passages come before one that's four times as long as both" {
  passages = [passage_on("Snare drum", 1, 8), passage_on("Gong", 2, 2), passage_on("Gong", 6, 6)]
  expect uncovered(open_tour(drum_and_gong(1300, passages))) == ["Snare drum, bars 1–8"]
}

test "if one of two learned passages has to be dropped, it's the shorter" {
  tab = open_tour(with_longer_gong(420, 15))
  expect headline(tab) == "Every passage is covered"
  tab.click("Keep these parts")
  for key in List.filled(17, "shift+right") + List.filled(3, "right") {
    tab.press_in(css(".instrument[aria-label=Gong]"), key)
  }

  expect saved_tour(tab).problem().hall.placements[1].spot.x == 1300
  expect tab.texts(css(".change button")) == ["Snare drum, bars 12–13: dropped from Ana's part"]
  expect tab.is_visible(certain_as_learned)
}
