import test_tabs { css }
import ../helpers/browsing { open_tour, verdict }
import ../helpers/edits { pinned_as_planned }
import ../helpers/long_tours { dense_tour, long_tour }
import ../helpers/problems { place }
import ../helpers/small_tours { passage_on, small_tour, tour_of, tour_with_detour }
import ../rules/tour { Tour }

with test_tabs

test "an impossible moment says what stops each player" {
  tab = open_tour(small_tour())
  expect verdict(tab)
    == ["4 of 5 passages covered", "No other sharing does better with this setup."]
  expect tab.texts(css(".reasons li")) == [
    "Ana has too few hands free while playing Gong.",
    "Ben has 2.0 s after Bells, but needs 8.3 s to walk.",
  ]

  tab.click("Go to Drum, bar 6")
  expect tab.is_visible("Bar 6, beat 1") and tab.is_visible("This passage is uncovered.")
}

test "on a piece of real length, the verdict says that the search was cut short" {
  set_time_limit(120s)
  tab = open_tour(long_tour(0, 400))
  expect verdict(tab)
    == ["127 of 180 passages covered", "This is the best found before the search was cut short."]
  expect tab.count(css(".lane .block")) == 180 and tab.count(css(".uncovered .block")) == 53
  expect tab.count(css(".moment")) == 53 and tab.count(css(".reasons li")) == 3 * 53
}

// The search loses a pin here, and then shares the pins by themselves.
test "the verdict says that the search was cut short, when a known sharing with pins does better" {
  set_time_limit(120s)
  (tour, first_uncovered) = pinned_as_planned(dense_tour(91, 20, 5), 2)
  expect first_uncovered == 2
  expect verdict(open_tour(tour))
    == ["22 of 27 passages covered", "This is the best found before the search was cut short."]
}

test "a pinned passage is covered at another's cost, until it's unpinned" {
  tab = open_tour(small_tour())
  tab.click("Go to Drum, bar 6")
  tab.type("Pin to", "Ana")
  expect tab.texts(css(".lane.player-0 .block")) == ["Drum", "Block", "Drum"]
  expect tab.has_text(css(".inspector"), "Ana plays it for 2.0 s, with hammers")
  tab.press("escape")
  expect tab.texts(css(".reasons .player-1"))
    == ["Ben has 0.0 s after Bells, but needs 3.0 s to walk and 2.0 s to change sticks."]
  tab.click("Drum, bar 6")
  tab.type("Pin to", "Whoever is free")
  expect tab.texts(css(".uncovered .block")) == ["Drum"]
}

test "a pin that clashes with another is uncovered, and isn't given to someone else" {
  var tour = small_tour()
  tour.add_player()
  for id in [2, 5] { tour.pin(id, 0) }
  expect open_tour(tour).texts(css(".reasons li"))
    == ["Ana, who is pinned to it, has too few hands free while playing Gong."]
}

test "a reason says when the walk is to a later passage, or the instrument is out of reach" {
  (passages, lost, reason) = each(
    (
      [passage_on("Snare drum", 1, 2), passage_on("Gong", 4, 8)],
      "Snare drum, bars 1–2",
      "Ana has 2.0 s before Gong, but needs 5.0 s to walk.",
    ),
    (
      [passage_on("Snare drum", 1, 4, hands: 1), passage_on("Gong", 2, 3, hands: 1)],
      "Gong, bars 2–3",
      "Ana can’t reach it while playing Snare drum.",
    ),
  )

  tab = open_tour(tour_of(["Ana"], 1400, [("Snare drum", 200, 300), ("Gong", 800, 300)], passages))
  expect tab.texts(css(".moment button")) == [lost] and tab.texts(css(".reasons li")) == [reason]
}

test "a reason says which of two like instruments is in the way" {
  var tour = small_tour()
  tour.hall().placements.insert(0, place("Gong", 1100))
  tour.pin(2, 0)
  expect open_tour(tour).texts(css(".reasons .player-0"))
    == ["Ana has too few hands free while playing Gong 2."]
}

test "a reason says when the walks leave no stop for a change" {
  var tour = tour_with_detour()
  _ = tour.hall().placements.remove(1)
  for id in [0, 1] { tour.pin(id, 0) }
  expect open_tour(tour).texts(css(".reasons li"))
    == ["Player 3 would never stand still for long enough to change sticks."]
}

test "an instrument that isn't on the platform is said to be missing" {
  var tour = small_tour()
  tour.hall().placements.pop()
  expect open_tour(tour).texts(css(".reasons li")) == ["It isn’t on this platform."]
}

test "the verdict for a piece that's covered, and for an empty one" {
  var tour = small_tour()
  tour.add_player()
  expect open_tour(tour).is_visible("Every passage is covered")
  expect open_tour(Tour.blank()).is_visible("No passages yet")
}
