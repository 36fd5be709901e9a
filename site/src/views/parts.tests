import test_tabs { css, open_tab }
import ../helpers/browsing { open_tour, scrub_to }
import ../helpers/problems { place }
import ../helpers/small_tours { learned_tour, passage_on, small_tour, tour_with_detour }
import ../rules/score { Passage }
import ../rules/tour { Tour }

with test_tabs

test "a running part gives the passages in order, and what to do between them" {
  tab = open_tour(small_tour())
  tab.click("Running parts")
  expect tab.texts(css(".workbench .part.player-0 li > *")) == [
    "1–2",
    "Drum · brushes, right hand, standing toward Block",
    "2",
    "Block · hammers, left hand, standing toward Drum",
    "Change to bow, walk 5.2 m (0.7 s to spare)",
    "5–6",
    "Gong · bow, both hands",
  ]

  expect tab.texts(css(".workbench .player-1 .left-out")) == ["Nobody plays: Drum, bar 6."]
}

test "a printout has the parts and nothing else, whichever tab is open" {
  tab = open_tour(small_tour())
  expect not tab.is_visible(css(".part.player-1")) and tab.is_visible("Print parts")
  tab.set_printing(true)
  expect tab.is_visible(css(".part.player-1")) and not tab.is_visible("Print parts")
}

// From beside the block, the walks leave a stop of 2.5 s at the gong. The change takes 2 s, so it
// can't wait until the gong has been played.
test "a part says when a free hand changes, if the rest before its passage is too short" {
  tab = open_tour(tour_with_detour())
  tab.click("Running parts")
  expect tab.texts(css(".workbench .part :is(p, b)")) == [
    "1–2",
    "Walk 5.2 m (0.7 s to spare)",
    "From bar 8, beat 1, change the right hand to brushes (0.5 s to spare)",
    "9",
    "Walk 5.2 m (0.5 s to spare)",
    "16–17",
  ]
}

// Ana plays alone, and the first gong and the first block are at the far end from her drum.
fn tour_with_duplicates() -> Tour {
  var tour = small_tour()
  for id in [4, 5] { tour.delete_passage(id) }
  tour.remove_player(1)
  tour.hall().placements = [
    place("Gong", 1100), place("Block", 850), place("Drum", 100), place("Block", 260),
    place("Gong", 500),
  ]

  tour
}

test "a part and the platform say which of two like instruments is meant" {
  tab = open_tour(tour_with_duplicates())
  tab.click("Running parts")
  expect tab.texts(css(".workbench .part span")) == [
    "Drum · brushes, right hand, standing toward Block 2",
    "Block 2 · hammers, left hand, standing toward Drum",
    "Gong 2 · bow, both hands",
  ]

  for (seconds, doing) in [
    (5, "Playing Drum and Block 2"),
    (11, "Walking 3.2 m to Gong 2"),
    (15, "Next: Gong 2 at bar 5"),
  ] {
    scrub_to(tab, seconds)
    expect tab.texts(css(".doings span")) == [doing]
  }
}

test "a part marks what's new, and keeps the place of what its player learned and doesn't play" {
  var tour = learned_tour()
  tour.save_passage(Passage { ..passage_on("Snare drum", 6, 6, pin: 0), id: 3 })
  tab = open_tour(tour)
  tab.type("Tonight’s hall", "Wide")
  tab.set_printing(true)
  lines = ":is(.not-tonight, .before, span)"
  expect tab.texts(css(".printout .player-0 {lines}")) == [
    "Snare drum · snare sticks, both hands",
    "Not tonight: Woodblock, bar 4 (Ben plays it)",
    "Snare drum · snare sticks, both hands New tonight",
  ]

  expect tab.texts(css(".printout .player-1 {lines}")) == [
    "Cowbell · snare sticks, both hands",
    "Walk 2.2 m (0.1 s to spare)",
    "Woodblock · snare sticks, both hands New tonight",
  ]
}

test "a part says when nobody plays what was learned, and marks nothing once that's forgotten" {
  tab = open_tour(learned_tour())
  tab.click("Running parts")
  marks = css(".workbench :is(mark, .not-tonight)")
  expect tab.count(marks) == 0
  tab.type("Tonight’s hall", "Middle")
  expect tab.texts(marks) == ["Not tonight: Woodblock, bar 4 (nobody plays it)"]
  tab.click("Forget the learned parts")
  expect tab.count(marks) == 0
}

// Ben and Chi trade four passages at the Cathedral, and each loses one.
test "each printed part is what its player learned, with the listed changes made" {
  tab = open_tab("/")
  tab.click("Keep these parts")
  tab.set_printing(true)
  learned = List.filled_by(3, player => tab.texts(css(".printout .player-{player} li > b")))
  tab.set_printing(false)
  tab.type("Tonight’s hall", "Cathedral")
  tab.set_printing(true)
  (player, taken, given) =
    each((0, "", ""), (1, "1–5 8–12", "1–2 5–8 6–8"), (2, "1–2 5–8 6–8 34–39", "1–5"))

  lines = ".printout .player-{player} li"
  expect tab.texts(css("{lines}:has(mark) > b")).join(" ") == given
  expect tab.texts(css("{lines}:not(:has(mark)) > b"))
    == learned[player].filter(bars => not taken.words().list().has(bars))
  expect tab.count(css("{lines}.not-tonight")) == taken.words().list().size
}
