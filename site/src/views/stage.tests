import test_tabs { css }
import ../helpers/browsing { open_tour, scrub_to }
import ../helpers/small_tours { small_tour }

with test_tabs

test "scrubbing says what each player is doing" {
  tab = open_tour(small_tour())
  for (seconds, ana, ben) in [
    (5, "Playing Drum and Block", "Playing Bells"),
    (9, "Changing to bow", "Playing Bells"),
    (12, "Walking 5.2 m to Gong", "Playing Bells"),
    (16, "Playing Gong", "Tacet to the end"),
  ] {
    scrub_to(tab, seconds)
    expect tab.texts(css(".doings span")) == [ana, ben]
  }
}

test "a player stands between two neighbors, with a stick on each" {
  tab = open_tour(small_tour())
  scrub_to(tab, 5)
  expect tab.attribute(css(".player-0 .body"), "transform") == "translate(180 140)"
  expect tab.attribute(css(".player-0 [data-sticks=brushes] .tip"), "cx") == "-80"
  expect tab.attribute(css(".player-0 [data-sticks=hammers] .tip"), "cx") == "80"
  expect tab.count(css(".glow.player-0")) == 2 and tab.count(css(".neighbors")) == 1
}

test "a player who has walked for two seconds is two meters along" {
  tab = open_tour(small_tour())
  scrub_to(tab, 12)
  expect tab.attribute(css(".player-0 .body"), "transform") == "translate(380 136)"
  expect tab.count(css(".player-0 [data-sticks=bow]")) == 2
}

test "an instrument is marked for as long as nobody is there to play it" {
  tab = open_tour(small_tour())
  scrub_to(tab, 17)
  expect not tab.is_visible("Nobody free")
  scrub_to(tab, 18)
  expect tab.texts(css("[aria-label=Drum] .nobody")) == ["Nobody free"]
}
