import test_tabs { BrowserTab, css }
import ../fixtures { open_tour, small_tour }

with test_tabs

fn set(tab: BrowserTab, field: Str, text: Str) {
  tab.type(field, text)
  tab.press("enter")
}

test "the pace decides whether 8.21 m can be walked in 2 s, and a silly one is refused" {
  tab = open_tour(small_tour())
  tab.click("Piece and players")
  set(tab, "Walking pace (m/s)", "4.1")
  expect tab.is_visible("4 of 5 passages covered")
  set(tab, "Walking pace (m/s)", "4.11")
  set(tab, "Walking pace (m/s)", "0")
  expect tab.is_visible("Every passage is covered")
}

test "a slower bar leaves time for the walk" {
  tab = open_tour(small_tour())
  tab.click("Tempo")
  tab.type("At bar", "5")
  set(tab, "Beats a minute", "24")
  expect tab.texts(css(".marks li > div")) == ["Bar 1: 60 bpm in 4", "Bar 5: 24 bpm in 4"]
  expect tab.is_visible("Every passage is covered")
  tab.click("Remove the mark at bar 5")
  expect tab.is_visible("4 of 5 passages covered")
}

test "a pin stays with its player when another leaves" {
  var tour = small_tour()
  tour.pin(1, 0)
  tour.pin(4, 1)
  tab = open_tour(tour)
  tab.click("Piece and players")
  tab.click("Remove Ana")
  expect tab.texts(css(".lane.player-0 .block")) == ["Bells"]
}

test "a new hall has its own size and its own duplicates" {
  tab = open_tour(small_tour())
  tab.click("Halls")
  tab.click("Add a hall like this one")
  set(tab, "Width (m)", "9")
  tab.click("Duplicate Gong")
  expect tab.attribute(css("[aria-label=Bells]"), "transform") == "translate(800 200)"
  expect tab.count(css(".instrument")) == 5
  tab.click("Remove this hall")
  expect tab.count(css(".instrument")) == 4 and tab.is_disabled("Remove this hall")
}
