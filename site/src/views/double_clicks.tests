import test_tabs { BrowserTab, css, open_tab, wait }
import ./split_form { verdict }

with test_tabs

fn halls(tab: BrowserTab) -> List<Text> { tab.texts(css(".stage option")) }

test "a double click removes one hall, and two unhurried clicks remove two" {
  set_time_limit(120s)
  tab = open_tab("/")
  tab.click("Halls")
  tab.double_click("Remove this hall")
  expect halls(tab) == ["Playhouse", "Cathedral"] and tab.count(css(".toast")) == 0
  tab.click("Undo")
  expect halls(tab).size == 3 and tab.is_disabled("Undo")
  for _ in 0..2 {
    wait(1s)
    tab.click("Remove this hall")
  }

  expect halls(tab) == ["Cathedral"]
}

test "a double click takes off one duplicate" {
  set_time_limit(120s)
  tab = open_tab("/")
  for button in ["Halls", "Duplicate Triangle", "Duplicate Woodblock"] { tab.click(button) }
  tab.double_click("Take off Triangle 2")
  expect tab.is_visible("Take off Woodblock 2") and not tab.is_visible("Take off Triangle 2")
}

test "a double click splits once, at the bar that was typed, and refuses nothing" {
  set_time_limit(120s)
  (bar, halves) = each(("10", ["bars 7–9", "bars 10–11"]), ("8", ["bar 7", "bars 8–11"]))
  tab = open_tab("/")
  tab.click("Cymbal, bars 7–11")
  tab.type("Split at bar", bar)
  tab.double_click("Split")
  expect verdict(tab) == "25 of 28 passages covered"
  expect halves.all(bars => tab.is_visible("Edit Cymbal, {bars}"))
  expect tab.count(css(".splitting [role=alert], .toast, dialog[open]")) == 0
  tab.click("Undo")
  expect verdict(tab) == "24 of 27 passages covered" and tab.is_disabled("Undo")
}

test "every click on Undo or Redo counts, however quick" {
  set_time_limit(120s)
  tab = open_tab("/")
  for button in ["Halls", "Duplicate Triangle", "Duplicate Woodblock", "Duplicate Cymbal"] {
    tab.click(button)
  }

  tab.double_click("Undo")
  expect tab.count(css(".instrument")) == 12
  tab.double_click("Redo")
  expect tab.count(css(".instrument")) == 14
}
