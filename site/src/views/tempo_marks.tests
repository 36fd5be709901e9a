import random
import test_tabs { BrowserTab, css, open_tab }
import ../helpers/browsing { open_tour, save_elsewhere, saved_tour }
import ../helpers/edits { kept }
import ../helpers/small_tours { passage_on, tour_of }
import ../rules/floor { Length }
import ../rules/score { Passage }
import ../rules/tempo { Bar, Beat, Bpm, Mark }
import ../rules/tour { Tour }

with test_tabs

// Ana has bar 1 on a snare drum, and then walks to a woodblock while the tempo moves.
fn walk_during_change(from: Bpm, to: Bpm, woodblock_bar: Bar, woodblock_x: Length) -> Tour {
  var tour = tour_of(
    ["Ana"],
    1600,
    [("Snare drum", 100, 300), ("Woodblock", woodblock_x, 300)],
    [passage_on("Snare drum", 1, 1), passage_on("Woodblock", woodblock_bar, woodblock_bar)],
  )

  tour.tempo.set(Mark { bar: 1, beats: 4, bpm: from })
  tour.tempo.set(Mark { bar: 2, beats: 4, bpm: from, is_gradual: true })
  tour.tempo.set(Mark { bar: woodblock_bar, beats: 4, bpm: to })
  tour
}

test "four bars from 60 to 120 take 11.16 s, which is too little for a walk of 11.67 s" {
  tab = open_tour(walk_during_change(60, 120, 6, 1500))
  expect tab.is_visible("1 of 2 passages covered")
  expect tab.texts(css(".reasons li"))
    == ["Ana has 11.1 s after Snare drum, but needs 11.7 s to walk."]
}

// Bar 2's second beat lasts from 2.53 to 3.14 s, and a stick is 10 cm up halfway through a beat.
test "sticks come down on each beat of a gradual change" {
  var tour = walk_during_change(120, 60, 3, 400)
  tour.save_passage(passage_on("Snare drum", 1, 2))
  tour.pin(0, 0)
  tab = open_tour(tour)
  for (quarter_seconds, tip) in [(8, "70"), (11, "61"), (14, "60"), (19, "44")] {
    tab.type("Position in the piece", "{quarter_seconds}")
    expect tab.attribute(css(".player-0 .arm:first-of-type .tip"), "cy") == tip
  }
}

test "a ritardando of one bar leaves time for a walk, and shows each beat's tempo" {
  tab = open_tour(walk_during_change(120, 60, 3, 400))
  expect tab.is_visible("Every passage is covered")
  tab.click("Running parts")
  expect tab.texts(css(".workbench .before")) == ["Walk 3.0 m (0.2 s to spare)"]

  // Bar 2's beats begin at 2.0, 2.53, 3.14 and 3.87 s, and it ends at 4.75 s.
  for (quarter_seconds, beat, tempo) in [
    (10, "Bar 2, beat 1", "0:02 of 0:08 · 113 bpm"),
    (12, "Bar 2, beat 2", "0:03 of 0:08 · 98 bpm"),
    (15, "Bar 2, beat 3", "0:03 of 0:08 · 83 bpm"),
    (16, "Bar 2, beat 4", "0:04 of 0:08 · 68 bpm"),
    (19, "Bar 3, beat 1", "0:04 of 0:08 · 60 bpm"),
  ] {
    tab.type("Position in the piece", "{quarter_seconds}")
    expect tab.texts(css(".position > *")) == [beat, tempo]
  }
}

fn marks(tab: BrowserTab) -> List<Text> { tab.texts(css(".marks li > div")) }

fn set_tempo(tab: BrowserTab, bar: Int, bpm: Int) {
  tab.type("At bar", "{bar}")
  tab.type("Beats a minute", "{bpm}")
  tab.click("Set the tempo")
}

test "a new tempo keeps the meter in force, unless one has been typed since the last mark" {
  set_time_limit(120s)
  tab = open_tab("/")
  tab.click("Tempo")
  tab.type("At bar", "28")
  expect tab.value("Beats in a bar") == "3"
  set_tempo(tab, 28, 60)
  expect marks(tab).has("Bar 28: 60 bpm in 3") and tab.has_text(css(".position"), "of 1:47")
  tab.type("Beats in a bar", "5")
  set_tempo(tab, 30, 60)
  expect marks(tab).has("Bar 30: 60 bpm in 5")
  set_tempo(tab, 24, 100)
  expect marks(tab).has("Bar 24: 100 bpm in 4")
}

test "a gradual mark is listed as a steady one, until there's a later mark to move to" {
  set_time_limit(120s)
  tab = open_tab("/")
  for button in ["Tempo", "Move gradually to the next mark’s tempo"] { tab.click(button) }
  set_tempo(tab, 44, 150)
  expect marks(tab).last() == "Bar 44: 150 bpm in 4"
  set_tempo(tab, 48, 100)
  expect marks(tab)[5..] == ["Bar 44: 150 bpm in 4, rit. to the next mark", "Bar 48: 100 bpm in 4"]
}

fn meters_in(tour: Tour) -> List<Int> { List.filled_by(12, i => Int(tour.tempo.beats_in(i + 1))) }

// What happens after the bar is typed, and before the mark is set.
type Meanwhile = nothing | other_bar_first | meter_cleared_first | undo | news | late_news

test "whatever happens meanwhile, a mark with no meter typed changes no bar's beats" {
  set_time_limit(120s)
  var rng = random.new(each(0..2)), tour = tour_of(["Ana"], 1400, [], [])
  for bar in [1, 4, 7] {
    tour.tempo.set(Mark { bar, beats: 1 + rng.below(12), bpm: 90 })
  }

  tab = open_tour(tour)
  tab.click("Tempo")
  for meanwhile in Meanwhile.all {
    bar = 2 + rng.below(9)
    tab.type("Beats in a bar", "{13 + rng.below(9)}")
    set_tempo(tab, bar, 70)
    tour = saved_tour(tab)
    if meanwhile == :other_bar_first { tab.type("At bar", "1") }
    if meanwhile == :meter_cleared_first { tab.type("Beats in a bar", "") }
    tab.type("At bar", "{bar}")
    if meanwhile == :undo {
      tab.click("Undo")
      tour = saved_tour(tab)
    } else if meanwhile is :news | :late_news {
      tour.tempo.set(Mark { bar, beats: 32, bpm: 90 })
      save_elsewhere(tab, tour, is_heard: meanwhile == :news)
    }

    if meanwhile != :late_news {
      expect tab.value("Beats in a bar") == "{tour.tempo.beats_in(bar)}"
    }

    tab.type("Beats a minute", "200")
    tab.click("Set the tempo")
    expect saved_tour(tab).tempo.bpm_at(bar, 1) == 200
      and meters_in(saved_tour(tab)) == meters_in(tour)
  }
}

fn is_named(tab: BrowserTab, bars: Str) -> Bool {
  tab.click("Running parts")
  printed = tab.texts(css(".workbench li > b"))
  tab.click("Passages")
  printed == [bars]
    and tab.texts(css("tbody tr > :nth-child(2)"))[0].cut(' ').0 == bars
    and tab.is_visible("Snare drum, bars {bars}")
}

test "a passage is named by the beats that it's played on, and gets its own back with its meter" {
  drum = Passage { ..passage_on("Snare drum", 2, 3), first_beat: 4, last_beat: 4 }
  tab = open_tour(tour_of(["Ana"], 1400, [("Snare drum", 200, 300)], [drum]))
  expect is_named(tab, "2:4–3:4")
  tab.click("Tempo")
  tab.type("Beats in a bar", "3")
  set_tempo(tab, 2, 120)
  expect is_named(tab, "2:3–3:3")
  expect tab.has_text(css("tbody"), "as entered there’s no such beat")
  tab.click("Snare drum, bars 2:3–3:3")
  expect tab.is_visible("0:03 of 0:05 · 120 bpm") and tab.has_text(css(".inspector"), "for 2.0 s")
  for button in ["Tempo", "Remove the mark at bar 2"] { tab.click(button) }
  expect is_named(tab, "2:4–3:4")
}

// Ana learned the drum, and has lost it to a pinned gong that she didn't learn.
fn drum_lost_to_gong(meters: (Beat, Beat), first_beat: Beat, last_beat: Beat) -> Tour {
  drum = Passage { ..passage_on("Drum", 2, 4), first_beat, last_beat }
  var tour = kept(tour_of(["Ana"], 1400, [("Drum", 200, 300)], [drum]))
  tour.save_passage(Passage { ..drum, id: 1, instrument: "Gong", pin: 0 })
  tour.tempo.set(Mark { bar: 2, beats: meters.0, bpm: 120 })
  tour.tempo.set(Mark { bar: 4, beats: meters.1, bpm: 120 })
  tour
}

test "on any tab, whatever names a passage gives the beats that sound as it begins and ends" {
  set_time_limit(120s)
  var rng = random.new(each(0..4))
  (first_beat, last_beat) = (4 + rng.below(6), 4 + rng.below(6))
  tour = drum_lost_to_gong((2 + rng.below(6), 1 + rng.below(6)), first_beat, last_beat)
  cue = tour.problem().cues[0]
  (from, to) = (tour.clock().position_at(cue.start), tour.clock().position_at(cue.end - 1))
  right = "{from.0}:{from.1}–{to.0}:{to.1}"

  tab = open_tour(tour)
  for button in [
    "Running parts",
    "Go to Drum, bars {right}",
    "Passages",
    "Delete Gong, bars {right}",
  ] {
    tab.click(button)

    // Apart from the table's count of its rows, only a passage's name has a dash here.
    screen = tab.screen().replace("1–2 of 2", "").replace("1–1 of 1", "")
    expect screen.split_text(right).list().size == screen.split_text("–").list().size
    for attribute in ["aria-label", "data-tip"] {
      named = tab.count(css("[{attribute}*='–']"))
      expect named > 0 and tab.count(css("[{attribute}*='{right}']")) == named
    }
  }
}
