import test_tabs { BrowserTab, css, wait }
import ../fixtures { open_tour, scrub_to, small_tour }
import ../rules/score { Passage }

with test_tabs

// Returns where something is drawn, in tenths of a second. The piece lasts 20 s.
fn tenths_of(tab: BrowserTab, selector: Str) -> (F64, F64) {
  (track, box) = (tab.bounding_box(css("#track")), tab.bounding_box(css(selector)))
  scale = 200.0 / track.width
  (((box.x - track.x) * scale).round(), ((box.x + box.width - track.x) * scale).round())
}

test "each passage is in one lane" {
  tab = open_tour(small_tour())
  expect tab.texts(css(".lane.player-0 .block")) == ["Drum", "Block", "Gong"]
  expect tab.texts(css(".lane.player-1 .block")) == ["Bells"]
  expect tab.texts(css(".lane.uncovered .block")) == ["Drum"]
  expect tab.texts(css(".ruler .mark")) == ["60 in 4", "120 in 4"]
  expect tab.count(css(".lane .tight-mark")) == 1
}

test "passages, stick changes and walks are drawn at their times" {
  tab = open_tour(small_tour())
  expect tenths_of(tab, ".player-0 .grip-both") == (160.0, 200.0)
  expect tenths_of(tab, ".uncovered .block") == (180.0, 200.0)
  expect tenths_of(tab, ".lane .change-mark") == (80.0, 100.0)
  expect tenths_of(tab, ".lane .walk-mark") == (100.0, 152.0)
}

test "uncovered passages that sound together don't hide each other" {
  var tour = small_tour()
  tour.save_passage(Passage { ..tour.passages[4], id: 6, instrument: "Gong", hands: 2 })
  tab = open_tour(tour)
  drum = tab.bounding_box(css(".uncovered .block", text: "Drum"))
  gong = tab.bounding_box(css(".uncovered .block", text: "Gong"))
  expect drum.x == gong.x and drum.y + drum.height <= gong.y
}

test "the slider and a click on a passage both move through the tempo change" {
  tab = open_tour(small_tour())
  scrub_to(tab, 17)
  expect tab.texts(css(".position > *")) == ["Bar 5, beat 3", "0:17 of 0:20 · 120 bpm"]
  tab.click("Block, bar 2")
  expect tab.texts(css(".position > *")) == ["Bar 2, beat 1", "0:04 of 0:20 · 60 bpm"]
}

test "dragging along the track scrubs until the button is let go" {
  tab = open_tour(small_tour())
  width = tab.bounding_box(css("#track")).width
  tab.point_at(css("#track"), width * 0.1, 10)
  tab.pointer_down()
  tab.point_at(css("#track"), width * 0.52, 10)
  tab.pointer_up()
  tab.point_at(css("#track"), width * 0.9, 10)
  expect tab.is_visible("Bar 3, beat 3")
}

test "playing keeps real time, stops at the end, and then starts over" {
  tab = open_tour(small_tour())
  tab.set_frame_rate(4)
  tab.click("Play")
  wait(5600ms)
  expect tab.is_visible("Bar 2, beat 2")
  wait(16s)
  expect tab.is_visible("Bar 6, beat 4")
  tab.click("Play")
  expect tab.is_visible("Bar 1, beat 1") and tab.is_visible("Pause")
}

test "a zoomed timeline scrolls to the playhead" {
  tab = open_tour(small_tour())
  for _ in 0..3 { tab.click("Zoom in") }
  scrub_to(tab, 17)
  wait(100ms)
  frame = tab.bounding_box(css("#scroller"))
  expect frame.x < tab.bounding_box(css("#playhead")).x < frame.x + frame.width
}
