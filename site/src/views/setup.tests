import test_tabs { BrowserTab, css }
import ../fixtures { open_tour, small_tour }

with test_tabs

fn set(tab: BrowserTab, field: Str, text: Str) {
  tab.type(field, text)
  tab.press("enter")
}

test "the pace decides whether 8.21 m can be walked in 2 s, and a silly one is refused" {
  tab = open_tour(small_tour())
  tab.click("Piece and players")
  set(tab, "Walking pace (m/s)", "4.1")
  expect tab.is_visible("4 of 5 passages covered")
  set(tab, "Walking pace (m/s)", "4.11")
  set(tab, "Walking pace (m/s)", "0")
  expect tab.is_visible("Every passage is covered")
}

test "a slower bar leaves time for the walk" {
  tab = open_tour(small_tour())
  tab.click("Tempo")
  tab.type("At bar", "5")
  set(tab, "Beats a minute", "24")
  expect tab.texts(css(".marks li > div")) == ["Bar 1: 60 bpm in 4", "Bar 5: 24 bpm in 4"]
  expect tab.is_visible("Every passage is covered")
  tab.click("Remove the mark at bar 5")
  expect tab.is_visible("4 of 5 passages covered")
}

test "a pin stays with its player when another leaves" {
  var tour = small_tour()
  tour.pin(1, 0)
  tour.pin(4, 1)
  tab = open_tour(tour)
  tab.click("Piece and players")
  tab.click("Remove Ana")
  expect tab.texts(css(".lane.player-0 .block")) == ["Bells"]
}

test "a new hall has its own size and its own duplicates" {
  tab = open_tour(small_tour())
  tab.click("Halls")
  tab.click("Add a hall like this one")
  set(tab, "Width (m)", "9")
  tab.click("Duplicate Gong")
  expect tab.attribute(css("[aria-label=Bells]"), "transform") == "translate(800 200)"
  expect tab.count(css(".instrument")) == 5
  tab.click("Remove this hall")
  expect tab.count(css(".instrument")) == 4 and tab.is_disabled("Remove this hall")
}

test "a gradual mark from 60 to 120 has reached 76 by the fifth of its 16 beats" {
  tab = open_tour(small_tour())
  tab.click("Tempo")
  tab.type("At bar", "1")
  tab.click("Move gradually to the next mark’s tempo")
  set(tab, "Beats a minute", "60")
  expect tab.texts(css(".marks li > div"))[0] == "Bar 1: 60 bpm in 4, accel. to the next mark"
  tab.click("Block, bar 2")
  expect tab.texts(css(".position small")) == ["0:03 of 0:15 · 76 bpm"]
}

test "the changing time and the reach that are entered are the ones that are used" {
  tab = open_tour(small_tour())
  tab.click("Piece and players")
  set(tab, "Time to change sticks (s)", "1.25")
  tab.click("Running parts")
  expect tab.texts(css(".workbench .before")) == ["Change to bow, walk 5.2 m (1.5 s to spare)"]

  // The drum and the block are 1.6 m apart.
  tab.click("Piece and players")
  for (reach, bands) in [("0.8", 1), ("0.79", 0)] {
    set(tab, "Reach to an instrument’s center (m)", reach)
    expect tab.count(css(".neighbors")) == bands
  }
}

test "a renamed player keeps their pins, and has their own name on their part" {
  var tour = small_tour()
  tour.pin(4, 1)
  tab = open_tour(tour)
  tab.click("Piece and players")
  set(tab, "Name of player 2", "Bo")
  tab.click("Running parts")
  expect tab.texts(css(".workbench .part h2")) == ["Ana Study · Hall", "Bo Study · Hall"]
  tab.click("Passages")
  expect tab.is_visible("Bo (pinned)")
}
