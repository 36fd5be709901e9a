import test_tabs { BrowserTab, css, wait }
import ../fixtures { open_tour, small_tour }
import ../rules/floor { Spot }
import ../rules/hall { Placement }
import ../rules/long_pieces { long_tour }

with test_tabs

const question = "Would a duplicate instrument help?"

fn ask(tab: BrowserTab) {
  tab.click(question)
  wait(1s)
}

test "a duplicate that's offered does what was promised" {
  tab = open_tour(small_tour())
  ask(tab)
  expect tab.texts(css(".offer span")) == [
    "Another Bells beside Drum covers 1 more passage.",
    "Another Drum beside Bells covers 1 more passage.",
  ]
  expect tab.is_visible("No help where tried: Gong.")
  tab.click("Add another Drum")
  expect tab.is_visible("Every passage is covered") and tab.count(css("[aria-label='Drum 2']")) == 1
}

// The first drum is in the corner, so the free spot nearest it is beside the second.
test "an offer says which of two like instruments to stand beside" {
  var tour = small_tour()
  tour.hall().placements.insert(0, Placement { instrument: "Drum", spot: Spot { x: 100, y: 100 } })
  tab = open_tour(tour)
  ask(tab)
  expect tab.texts(css(".offer span"))[0] == "Another Bells beside Drum 2 covers 1 more passage."
}

test "no duplicate makes up for too few hands" {
  var tour = small_tour()
  var bells = copy tour.passages[3]
  bells.last_bar = 6
  tour.save_passage(bells)
  tab = open_tour(tour)
  ask(tab)
  expect tab.is_visible("No single duplicate was found to help.")
}

test "advice is withdrawn when the platform changes, even partway through the trials" {
  tab = open_tour(small_tour())
  tab.click(question)
  wait(each(2ms, 1s))
  tab.press_in(css("[aria-label=Gong]"), "left")
  wait(1s)
  expect tab.count(css(".offer")) == 0 and tab.is_enabled(question)
}

test "a duplicate that helps on a piece of a hundred bars is offered" {
  set_time_limit(120s)
  tab = open_tour(long_tour(0, 100))
  ask(tab)
  expect tab.is_visible("Add another Temple blocks")
}
