// Edits that only make a piece easier, and so mustn't cost it a passage.
import json
import test_tabs { BrowserTab, css, open_tab }
import ../helpers/browsing { download, open_file, open_tour, save_elsewhere }
import ../helpers/edits { kept }
import ../helpers/small_tours { passage_on, tour_of }
import ../rules/tour { Tour }

with test_tabs

const covered = "Every passage is covered"
const unchanged = "Everyone plays what they learned"

// Ana only has time for her first walk from the spots on either side of the cowbell.
fn cowbell_between_two(pin: Size? = none) -> Tour {
  tour_of(
    ["Ana"],
    1400,
    [("Snare drum", 200, 300), ("Cowbell", 350, 300), ("Woodblock", 500, 300)],
    [
      passage_on("Snare drum", 1, 2, pin: pin),
      passage_on("Woodblock", 4, 4, pin: pin),
      passage_on("Cowbell", 20, 20),
    ],
  )
}

fn plays_both(tab: BrowserTab) -> Bool {
  tab.is_visible(covered) and tab.texts(css(".lane.player-0 .block")) == ["Snare drum", "Woodblock"]
}

test "a cut leaves the rest covered, after a reload, from a file and in a copy of the hall" {
  set_time_limit(120s)
  (pin, is_kept) = each<(Size?, Bool)>((none, false), (0, false), (none, true))
  tab = open_tour(cowbell_between_two(pin))
  if is_kept { tab.click("Keep these parts") }
  for button in ["Halls", "Add a hall like this one", "Passages"] { tab.click(button) }
  tab.click("Delete Cowbell, bar 20")
  for hall in ["Hall 2", "Hall"] {
    tab.type("Tonight’s hall", hall)
    expect plays_both(tab) and tab.is_visible(unchanged) == is_kept
  }

  tab.reload()
  expect plays_both(tab) and tab.is_visible(unchanged) == is_kept
  elsewhere = open_tab("/", browser: "laptop")
  open_file(elsewhere, download(tab))
  expect plays_both(elsewhere) and elsewhere.is_visible(unchanged) == is_kept
}

test "a later edit doesn't take the cowbell away, and nor does giving its passage to another" {
  tab = open_tour(cowbell_between_two())
  if each(true, false) {
    for button in ["Delete Cowbell, bar 20", "Add a passage"] { tab.click(button) }
    tab.type("From bar", "20")
  } else {
    tab.click("Edit Cowbell, bar 20")
  }

  tab.type("Instrument name", "Woodblock")
  tab.click("Save passage")
  expect tab.is_visible(covered) and tab.is_visible("Edit Woodblock, bar 20")
}

test "an instrument with nothing to play can be taken off, one hall at a time" {
  tab = open_tour(cowbell_between_two())
  for button in ["Halls", "Add a hall like this one"] { tab.click(button) }
  expect not tab.is_visible("Take off Cowbell")
  for button in ["Passages", "Delete Cowbell, bar 20", "Halls"] { tab.click(button) }
  expect not tab.is_visible("Take off Woodblock")
  tab.click("Take off Cowbell")
  expect tab.count(css(".instrument")) == 2 and tab.is_visible("1 of 2 passages covered")
  tab.type("Tonight’s hall", "Hall")
  expect tab.count(css(".instrument")) == 3 and plays_both(tab)
}

test "it isn't taken off if another tab has given it a passage, and the news is late" {
  var tour = cowbell_between_two()
  tour.delete_passage(2)
  tab = open_tour(tour)
  tab.click("Halls")
  save_elsewhere(tab, cowbell_between_two(), is_heard: false)
  tab.click("Take off Cowbell")
  expect tab.count(css(".instrument")) == 3 and tab.is_visible(covered)
}

// Ana plays the first two together, and a longer reach would put her further from the snare drum.
fn two_and_then_a_walk() -> Tour {
  tour_of(
    ["Ana"],
    1400,
    [("Cowbell", 200, 200), ("Woodblock", 380, 200), ("Snare drum", 290, 460)],
    [
      passage_on("Cowbell", 1, 2, hands: 1),
      passage_on("Woodblock", 1, 2, hands: 1),
      passage_on("Snare drum", 4, 4),
    ],
  )
}

fn set_reach(tab: BrowserTab, meters: Str) {
  tab.click("Piece and players")
  tab.type("Reach to an instrument’s center (m)", meters)
  tab.press("enter")
}

test "kept parts are played with any longer reach, even if they're kept again on the way" {
  tab = open_tour(two_and_then_a_walk())
  tab.click("Keep these parts")
  keeps_again = each(false, true)
  for meters in ["1.05", "1.1", "1.2", "2"] {
    set_reach(tab, meters)
    if keeps_again { tab.click("Keep these parts") }
    expect tab.is_visible(covered) and tab.is_visible(unchanged)
  }
}

test "so are parts from an older record, which doesn't say what the reach was" {
  var tour = kept(two_and_then_a_walk())
  tour.limits.reach = 110
  saved = json.encode(tour)
  expect saved.contains(`,"reach":100`)
  tab = open_tour(json.decode<Tour>(saved.replace(`,"reach":100`, "")))
  expect tab.is_visible(covered) and tab.is_visible(unchanged)
}

test "and in another hall, where they were never kept" {
  var tour = kept(two_and_then_a_walk())
  tour.add_hall()
  for edit placed in tour.hall().placements { placed.spot.x += 500 }
  tab = open_tour(tour)
  set_reach(tab, "1.1")
  expect tab.is_visible(covered) and tab.is_visible(unchanged)
}

test "a part doesn't send its player toward a neighbor for standing closer behind an instrument" {
  var tour = cowbell_between_two()
  tour.delete_passage(0)
  tour.limits.reach = 50
  tab = open_tour(kept(tour))
  set_reach(tab, "0.7")
  tab.click("Running parts")
  expect tab.texts(css(".workbench .part span"))
    == ["Woodblock · snare sticks, both hands", "Cowbell · snare sticks, both hands"]
}
