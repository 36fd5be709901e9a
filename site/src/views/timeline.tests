import test_tabs { BrowserTab, css, open_tab, wait }
import ../helpers/browsing { open_tour, scrub_to }
import ../helpers/small_tours { learned_tour, small_tour }
import ../rules/score { Passage }

with test_tabs

// Returns where something is drawn, in tenths of a second. The piece lasts 20 s.
fn tenths_of(tab: BrowserTab, selector: Str) -> (F64, F64) {
  (track, box) = (tab.bounding_box(css("#track")), tab.bounding_box(css(selector)))
  scale = 200.0 / track.width
  (((box.x - track.x) * scale).round(), ((box.x + box.width - track.x) * scale).round())
}

test "each passage is in one lane" {
  tab = open_tour(small_tour())
  expect tab.texts(css(".lane.player-0 .block")) == ["Drum", "Block", "Gong"]
  expect tab.texts(css(".lane.player-1 .block")) == ["Bells"]
  expect tab.texts(css(".lane.uncovered .block")) == ["Drum"]
  expect tab.texts(css(".ruler .mark")) == ["60 in 4", "120 in 4"]
  expect tab.count(css(".lane .tight-mark")) == 1
}

test "passages, stick changes and walks are drawn at their times" {
  tab = open_tour(small_tour())
  expect tenths_of(tab, ".player-0 .grip-both") == (160.0, 200.0)
  expect tenths_of(tab, ".uncovered .block") == (180.0, 200.0)
  expect tenths_of(tab, ".lane .change-mark") == (80.0, 100.0)
  expect tenths_of(tab, ".lane .walk-mark") == (100.0, 152.0)
}

test "uncovered passages that sound together don't hide each other" {
  var tour = small_tour()
  tour.save_passage(Passage { ..tour.passages[4], id: 6, instrument: "Gong", hands: 2 })
  tab = open_tour(tour)
  drum = tab.bounding_box(css(".uncovered .block", text: "Drum"))
  gong = tab.bounding_box(css(".uncovered .block", text: "Gong"))
  expect drum.x == gong.x and drum.y + drum.height <= gong.y
}

test "the slider and a click on a passage both move through the tempo change" {
  tab = open_tour(small_tour())
  scrub_to(tab, 17)
  expect tab.texts(css(".position > *")) == ["Bar 5, beat 3", "0:17 of 0:20 · 120 bpm"]
  tab.click("Block, bar 2")
  expect tab.texts(css(".position > *")) == ["Bar 2, beat 1", "0:04 of 0:20 · 60 bpm"]
}

test "dragging along the track scrubs until the button is let go" {
  tab = open_tour(small_tour())
  width = tab.bounding_box(css("#track")).width
  tab.point_at(css("#track"), width * 0.1, 10)
  tab.pointer_down()
  tab.point_at(css("#track"), width * 0.52, 10)
  tab.pointer_up()
  tab.point_at(css("#track"), width * 0.9, 10)
  expect tab.is_visible("Bar 3, beat 3")
}

test "playing keeps real time, stops at the end, and then starts over" {
  tab = open_tour(small_tour())
  tab.set_frame_rate(4)
  tab.click("Play")
  wait(5600ms)
  expect tab.is_visible("Bar 2, beat 2")
  wait(16s)
  expect tab.is_visible("Bar 6, beat 4")
  tab.click("Play")
  expect tab.is_visible("Bar 1, beat 1") and tab.is_visible("Pause")
}

test "a zoomed timeline scrolls to the playhead" {
  tab = open_tour(small_tour())
  for _ in 0..3 { tab.click("Zoom in") }
  scrub_to(tab, 17)
  wait(100ms)
  frame = tab.bounding_box(css("#scroller"))
  expect frame.x < tab.bounding_box(css("#playhead")).x < frame.x + frame.width
}

test "each change is marked where its passage begins, in the lane that has it tonight" {
  tab = open_tour(learned_tour())
  expect tab.count(css(".lane .changed-mark")) == 0
  (hall, lane, label) = each(
    ("Wide", ".player-1", "from Ana to Ben"),
    ("Middle", ".uncovered", "dropped from Ana's part"),
  )
  tab.type("Tonight’s hall", hall)
  mark = css(".lane{lane} .changed-mark")
  expect tab.count(css(".lane .changed-mark")) == 1
  expect tab.attribute(mark, "aria-label") == "Changed tonight: {label}"
  expect tab.bounding_box(mark).x == tab.bounding_box(css(".block", text: "Woodblock")).x
}

fn boxes(tab: BrowserTab, kind: Str) -> List<(F64, F64, F64, F64)> {
  var found = List<(F64, F64, F64, F64)>()
  for lane in [".player-0", ".player-1", ".player-2", ".uncovered"] {
    for i in 1..=tab.count(css(".lane{lane} > {kind}")) {
      box = tab.bounding_box(css(".lane{lane} > :nth-child({i} of {kind})"))
      found.push((box.x, box.y, box.x + box.width, box.y + box.height))
    }
  }

  found
}

test "no mark hides any part of a passage in the sample, in any hall" {
  set_time_limit(120s)
  tab = open_tab("/")
  tab.click("Keep these parts")
  (hall, changes) = each(("Corn Exchange", 0), ("Playhouse", 1), ("Cathedral", 6))
  tab.type("Tonight’s hall", hall)
  (blocks, tight, changed) =
    (boxes(tab, ".block"), boxes(tab, ".tight-mark"), boxes(tab, ".changed-mark"))
  expect blocks.size == 27 and changed.size == changes and not tight.is_empty()
  for (left, top, right, bottom) in tight + changed {
    expect blocks.all(
      block => right <= block.0 or block.2 <= left or bottom <= block.1 or block.3 <= top
    )
  }
}
