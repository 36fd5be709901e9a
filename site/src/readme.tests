// This follows README.md's example step by step, so change that with it.
import test_tabs { css, open_tab, wait }
import ./helpers/browsing { headline }

test "README.md's example runs as shown" with test_tabs {
  set_time_limit(120s)
  tab = open_tab("/")
  for button in ["New", "An empty piece", "Piece and players", "Remove Player 3", "Passages"] {
    tab.click(button)
  }

  for (instrument, from, to) in [("Snare drum", 1, 8), ("Cymbal", 1, 2), ("Snare drum", 5, 8)] {
    tab.click("Add a passage")
    tab.type("Instrument name", instrument)
    tab.click(css("[role=option]", text: instrument))
    tab.type("From bar", "{from}")
    tab.type("To bar", "{to}")
    tab.click("Save passage")
  }

  expect headline(tab) == "2 of 3 passages covered"
  expect tab.texts(css(".moment :is(button, li)")) == [
    "Snare drum, bars 5–8",
    "Player 1 has too few hands free while playing Snare drum.",
    "Player 2 can’t use it while someone else is playing it.",
  ]

  tab.click("Would a duplicate instrument help?")
  wait(1s)
  expect tab.texts(css(".offer span"))
    == ["Another Snare drum beside Snare drum covers 1 more passage."]
  tab.click(css(".offer button", text: "Add it"))
  expect headline(tab) == "Every passage is covered"

  tab.set_printing(true)
  expect tab.texts(css(".printout .player-1 li > *")) == [
    "1–2",
    "Cymbal · soft mallets, both hands",
    "Change to snare sticks, walk 1.4 m (2.1 s to spare)",
    "5–8",
    "Snare drum · snare sticks, both hands",
  ]
}
