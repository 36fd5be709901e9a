import test_tabs { css }
import ../fixtures { open_tour, small_tour }

with test_tabs

test "a running part gives the passages in order, and what to do between them" {
  tab = open_tour(small_tour())
  tab.click("Running parts")
  expect tab.texts(css(".workbench .part.player-0 li > *")) == [
    "1–2",
    "Drum · brushes, right hand, standing toward Block",
    "2",
    "Block · hammers, left hand, standing toward Drum",
    "Change to bow, walk 5.2 m (0.7 s to spare)",
    "5–6",
    "Gong · bow, both hands",
  ]

  expect tab.texts(css(".workbench .player-1 .left-out")) == ["Nobody plays: Drum, bar 6."]
}

test "a printout has the parts and nothing else, whichever tab is open" {
  tab = open_tour(small_tour())
  expect not tab.is_visible(css(".part.player-1")) and tab.is_visible("Print parts")
  tab.set_printing(true)
  expect tab.is_visible(css(".part.player-1")) and not tab.is_visible("Print parts")
}
