import test_tabs { BrowserTab, css, open_tab }
import ../helpers/browsing { open_tour }
import ../helpers/small_tours { small_tour }

with test_tabs

fn set(tab: BrowserTab, field: Str, text: Str) {
  tab.type(field, text)
  tab.press("enter")
}

test "the pace decides whether 8.21 m can be walked in 2 s, and a silly one is refused" {
  tab = open_tour(small_tour())
  tab.click("Piece and players")
  set(tab, "Walking pace (m/s)", "4.1")
  expect tab.is_visible("4 of 5 passages covered")
  set(tab, "Walking pace (m/s)", "4.11")
  set(tab, "Walking pace (m/s)", "0")
  expect tab.is_visible("Every passage is covered")
}

test "a slower bar leaves time for the walk" {
  tab = open_tour(small_tour())
  tab.click("Tempo")
  tab.type("At bar", "5")
  set(tab, "Beats a minute", "24")
  expect tab.texts(css(".marks li > div")) == ["Bar 1: 60 bpm in 4", "Bar 5: 24 bpm in 4"]
  expect tab.is_visible("Every passage is covered")
  tab.click("Remove the mark at bar 5")
  expect tab.is_visible("4 of 5 passages covered")
}

test "a pin stays with its player when another leaves" {
  var tour = small_tour()
  tour.pin(1, 0)
  tour.pin(4, 1)
  tab = open_tour(tour)
  tab.click("Piece and players")
  tab.click("Remove Ana")
  expect tab.texts(css(".lane.player-0 .block")) == ["Bells"]
}

test "a new hall has its own size and its own duplicates" {
  tab = open_tour(small_tour())
  tab.click("Halls")
  tab.click("Add a hall like this one")
  set(tab, "Width (m)", "9")
  tab.click("Duplicate Gong")
  expect tab.attribute(css("[aria-label=Bells]"), "transform") == "translate(800 200)"
  expect tab.count(css(".instrument")) == 5
  tab.click("Remove this hall")
  expect tab.count(css(".instrument")) == 4 and tab.is_disabled("Remove this hall")
}

test "a gradual mark from 60 to 120 has reached 76 by the fifth of its 16 beats" {
  tab = open_tour(small_tour())
  tab.click("Tempo")
  tab.type("At bar", "1")
  tab.click("Move gradually to the next mark’s tempo")
  set(tab, "Beats a minute", "60")
  expect tab.texts(css(".marks li > div"))[0] == "Bar 1: 60 bpm in 4, accel. to the next mark"
  tab.click("Block, bar 2")
  expect tab.texts(css(".position small")) == ["0:03 of 0:15 · 76 bpm"]
}

test "the changing time and the reach that are entered are the ones that are used" {
  tab = open_tour(small_tour())
  tab.click("Piece and players")
  set(tab, "Time to change sticks (s)", "1.25")
  tab.click("Running parts")
  expect tab.texts(css(".workbench .before")) == ["Change to bow, walk 5.2 m (1.5 s to spare)"]

  // The drum and the block are 1.6 m apart.
  tab.click("Piece and players")
  for (reach, bands) in [("0.8", 1), ("0.79", 0)] {
    set(tab, "Reach to an instrument’s center (m)", reach)
    expect tab.count(css(".neighbors")) == bands
  }
}

test "a renamed player keeps their pins, and has their own name on their part" {
  var tour = small_tour()
  tour.pin(4, 1)
  tab = open_tour(tour)
  tab.click("Piece and players")
  set(tab, "Name of player 2", "Bo")
  tab.click("Running parts")
  expect tab.texts(css(".workbench .part h2")) == ["Ana Study · Hall", "Bo Study · Hall"]
  tab.click("Passages")
  expect tab.is_visible("Bo (pinned)")
}

test "a measurement that's out of range is refused, and leaves nothing to undo" {
  set_time_limit(120s)
  (topic, field, typed, message) = each(
    (
      "Piece and players",
      "Walking pace (m/s)",
      "5.01",
      "Walking pace (m/s) has to be from 0.1 to 5.",
    ),
    ("Halls", "Depth (m)", "2.99", "Depth (m) has to be from 3.0 to 40."),
  )

  tab = open_tab("/")
  tab.click(topic)
  set(tab, field, typed)
  expect tab.is_visible(message) and tab.is_disabled("Undo")
}

test "a name of only spaces goes back to what it was, and leaves nothing to undo" {
  set_time_limit(120s)
  tab = open_tab("/")
  tab.click("Piece and players")
  set(tab, "Name of player 1", "   ")
  expect tab.value("Name of player 1") == "Ana" and tab.is_disabled("Undo")
}

test "players are added with numbers for names, until there are eight" {
  set_time_limit(120s)
  tab = open_tab("/")
  tab.click("Piece and players")
  for _ in 0..5 { tab.click("Add a player") }
  expect tab.texts(css(".doings strong"))
    == ["Ana", "Ben", "Chi", "Player 4", "Player 5", "Player 6", "Player 7", "Player 8"]
  expect tab.is_visible("Every passage is covered") and tab.is_disabled("Add a player")
}

fn triangle_and_glockenspiel(tab: BrowserTab) -> List<Text?> {
  ["Triangle", "Glockenspiel"].map(name => {
    tab.attribute(css(".instrument[aria-label={name}]"), "transform")
  })
}

test "a narrower hall can stack two instruments, which Undo parts and a wider hall doesn't" {
  set_time_limit(120s)
  tab = open_tab("/")
  tab.click("Halls")
  for meters in ["10", "20"] {
    set(tab, "Width (m)", meters)
    expect triangle_and_glockenspiel(tab) == ["translate(900 380)", "translate(900 380)"]
  }

  for _ in 0..2 { tab.click("Undo") }
  expect triangle_and_glockenspiel(tab) == ["translate(1080 380)", "translate(930 380)"]
}
