import json
import test_tabs { BrowserTab, css, open_tab, wait }
import ../helpers/browsing { headline, open_tour, save_elsewhere, saved_tour }
import ../helpers/small_tours { passage_on, tour_of }
import ../rules/tempo { Mark }
import ../rules/tour { Tour }

with test_tabs

fn halls(tab: BrowserTab) -> List<Text> { tab.texts(css(".stage option")) }

test "a double click removes one hall, and two unhurried clicks remove two" {
  set_time_limit(120s)
  tab = open_tab("/")
  tab.click("Halls")
  tab.double_click("Remove this hall")
  expect halls(tab) == ["Playhouse", "Cathedral"] and tab.count(css(".toast")) == 0
  tab.click("Undo")
  expect halls(tab).size == 3 and tab.is_disabled("Undo")
  for _ in 0..2 {
    wait(1s)
    tab.click("Remove this hall")
  }

  expect halls(tab) == ["Cathedral"]
}

test "a double click takes off one duplicate" {
  set_time_limit(120s)
  tab = open_tab("/")
  for button in ["Halls", "Duplicate Triangle", "Duplicate Woodblock"] { tab.click(button) }
  tab.double_click("Take off Triangle 2")
  expect tab.is_visible("Take off Woodblock 2") and not tab.is_visible("Take off Triangle 2")
}

test "a double click splits once, at the bar that was typed, and refuses nothing" {
  set_time_limit(120s)
  (bar, halves) = each(("10", ["bars 7–9", "bars 10–11"]), ("8", ["bar 7", "bars 8–11"]))
  tab = open_tab("/")
  tab.click("Cymbal, bars 7–11")
  tab.type("Split at bar", bar)
  tab.double_click("Split")
  expect headline(tab) == "25 of 28 passages covered"
  expect halves.all(bars => tab.is_visible("Edit Cymbal, {bars}"))
  expect tab.count(css(".splitting [role=alert], .toast, dialog[open]")) == 0
  tab.click("Undo")
  expect headline(tab) == "24 of 27 passages covered" and tab.is_disabled("Undo")
}

test "every click on Undo or Redo counts, however quick" {
  set_time_limit(120s)
  tab = open_tab("/")
  for button in ["Halls", "Duplicate Triangle", "Duplicate Woodblock", "Duplicate Cymbal"] {
    tab.click(button)
  }

  tab.double_click("Undo")
  expect tab.count(css(".instrument")) == 12
  tab.double_click("Redo")
  expect tab.count(css(".instrument")) == 14
}

// It has several of everything, and they're alike, so that one can step into another's place.
fn tour_of_twins() -> Tour {
  var tour = tour_of(
    ["Ana", "Ana", "Ana"],
    1400,
    [
      ("Gong", 200, 300), ("Gong", 400, 300), ("Gong", 600, 300), ("Saw", 800, 300),
      ("Anvil", 1000, 300),
    ],
    [passage_on("Gong", 1, 9), passage_on("Gong", 11, 19), passage_on("Gong", 11, 19)],
  )

  for bar in [2, 3] { tour.tempo.set(Mark { bar, beats: 4, bpm: 120 }) }
  tour.halls = List.filled(3, copy tour.hall())
  tour
}

// Returns a selector for each button inside this element.
fn buttons_in(tab: BrowserTab, element: Str) -> List<Text> {
  if tab.count(css("{element}:is(button)")) == 1 { return [element] }
  var found = List<Text>(), child = 1
  while found.size < tab.count(css("{element} button")) {
    found.append(buttons_in(tab, "{element} > :nth-child({child})"))
    child += 1
  }

  found
}

fn things_in(tour: Tour) -> List<Int> {
  [
    tour.passages.size,
    tour.players.size,
    tour.halls.size,
    tour.tempo.marks.size,
    tour.hall().placements.size,
  ]
}

test "no double click, on any button where things are entered, removes or splits two things" {
  set_time_limit(120s)
  before = tour_of_twins()
  (opener, panel) = each(
    ("Passages", ".workbench tbody"),
    ("Tempo", ".workbench .columns"),
    ("Piece and players", ".workbench .columns"),
    ("Halls", ".workbench .columns"),
    ("Gong, bars 1–9", ".findings"),
  )

  tab = open_tour(before)
  tab.click(opener)
  buttons = buttons_in(tab, panel)
  expect buttons.size >= 3
  for button in buttons {
    if tab.count(css(".splitting")) == 1 { tab.type("Split at bar", "5") }
    tab.double_click(css(button))
    after = saved_tour(tab)
    expect after.passages.size <= before.passages.size + 1
    expect every i, count in things_in(after) { count >= things_in(before)[i] - 1 }
    save_elsewhere(tab, before)
    tab.reload()
    tab.click(opener)
  }
}
