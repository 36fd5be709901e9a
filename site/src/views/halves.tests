// The halves of a split passage count as one against the others, and as two in the figures.
import test_tabs { css, open_tab }
import ../helpers/browsing { download, headline, open_file, split, uncovered }

with test_tabs

const triangle = "Triangle, bars 19–22"
const snare_drum = "Snare drum, bars 14–23"

test "the halves of the uncovered triangle push out nothing, in any hall, tab or file" {
  set_time_limit(120s)
  (bar, first, second) = each(
    ("20", "bar 19", "bars 20–22"),
    ("21", "bars 19–20", "bars 21–22"),
    ("22", "bars 19–21", "bar 22"),
  )

  lost: List<Text> = ["Triangle, {first}", "Triangle, {second}", "Tubular bells, bars 28–29"]
  tab = open_tab("/")
  split(tab, triangle, bar)
  expect headline(tab) == "24 of 28 passages covered"
  expect uncovered(tab) == lost + ["Tom-toms, bars 33–37"]
  tab.type("Tonight’s hall", "Playhouse")
  expect headline(tab) == "25 of 28 passages covered" and uncovered(tab) == lost

  tab.reload()
  expect uncovered(tab) == lost and tab.is_visible("No other sharing does better with this setup.")
  elsewhere = open_tab("/", browser: "laptop")
  open_file(elsewhere, download(tab))
  expect uncovered(elsewhere) == lost
}

test "nor do the halves of the tubular bells" {
  set_time_limit(120s)
  tab = open_tab("/")
  split(tab, "Tubular bells, bars 28–29", "29")
  expect headline(tab) == "24 of 28 passages covered"
  expect uncovered(tab)
    == [triangle, "Tubular bells, bar 28", "Tubular bells, bar 29", "Tom-toms, bars 33–37"]
}

test "a pin that's split, however often, doesn't take a learned passage from its player" {
  set_time_limit(120s)
  tab = open_tab("/")
  for title in [snare_drum, triangle] {
    tab.click(title)
    tab.type("Pin to", "Ben")
  }

  tab.click("Keep these parts")
  for (title, bar, total) in [(triangle, "20", 28), ("Triangle, bars 20–22", "22", 29)] {
    split(tab, title, bar)
    tab.click("Close the passage")
    expect headline(tab) == "24 of {total} passages covered"
    expect tab.is_visible(css(".lane.player-1 [aria-label='{snare_drum}']"))
    expect tab.is_visible("Everyone plays what they learned")
  }
}

test "a half that's edited still counts with the other" {
  set_time_limit(120s)
  tab = open_tab("/")
  split(tab, triangle, "21")
  tab.click(each("Edit Triangle, bars 19–20", "Edit Triangle, bars 21–22"))
  tab.type("On beat", "2")
  tab.click("Save passage")
  expect headline(tab) == "24 of 28 passages covered" and not uncovered(tab).has(snare_drum)
}
