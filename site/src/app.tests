import test_tabs { css, open_tab }
import ./helpers/browsing { download, open_file, open_tour }
import ./helpers/small_tours { learned_tour, small_tour }

with test_tabs

test "a downloaded piece opens again, and any other file is turned away" {
  tab = open_tour(small_tour())
  file = download(tab)
  for button in ["New", "An empty piece", "Replace"] { tab.click(button) }
  open_file(tab, "[1]".bytes)
  expect tab.is_visible("No passages yet") and tab.has_text(css(".toast"), "isn’t a piece")
  open_file(tab, file)
  expect tab.is_visible("4 of 5 passages covered")
}

test "the page asks before it replaces a piece, by its trimmed title, and Cancel keeps it" {
  set_time_limit(120s)
  tab = open_tab("/")
  tab.click("Piece and players")
  tab.type("Title of the piece", " Encore ")
  for button in ["New", "An empty piece"] { tab.click(button) }
  expect tab.is_visible("Replace Encore?")
  tab.click("Cancel")
  expect tab.texts(css("h1")) == ["Encore"] and tab.value("Title of the piece") == "Encore"
  expect tab.is_visible("24 of 27 passages covered")
}

test "the keyboard undoes and redoes, and choosing a hall leaves nothing to redo" {
  set_time_limit(120s)
  tab = open_tab("/")
  tab.click("Delete Tubular bells, bars 28–29")
  for (keys, total) in [("ctrl+z", 27), ("ctrl+shift+z", 26), ("ctrl+z", 27)] {
    tab.press(keys)
    expect tab.is_visible("24 of {total} passages covered")
  }

  expect tab.is_enabled("Redo")
  tab.type("Tonight’s hall", "Playhouse")
  expect tab.is_disabled("Redo")
}

test "the page fits a phone" {
  tab = open_tab("/")
  tab.resize(390, 800)
  expect not tab.overflows_horizontally(css("html"))
}

test "random use doesn't break the page" {
  set_time_limit(120s)
  open_tour(small_tour()).run_random_steps(120)
}

test "random use doesn't break the page, with learned parts and a change on show" {
  set_time_limit(120s)
  var tour = learned_tour()
  tour.tonight = 1
  tab = open_tour(tour)
  tab.click("Tour")
  tab.run_random_steps(120)
}

test "a piece that the first version left in the browser still opens" {
  tab = open_tour(small_tour())
  saved = tab.stored(:local, "tour") else panic("it was stored")
  expect saved.contains(`"stet_version":2,`)
  tab.store(
    :local,
    "tour",
    saved.replace(`"stet_version":2,`, "").replace(`"id":2`, `"id":2,"pin":7`),
  )
  tab.reload()
  expect tab.is_visible("4 of 5 passages covered")
}

test "a saved piece that can't be read is owned up to, and can still be downloaded" {
  tab = open_tour(small_tour())
  expect tab.count(css(".unreadable")) == 0
  saved = tab.stored(:local, "tour") else panic("it was stored")
  unreadable = each(saved.replace(`"stet_version":2`, `"stet_version":3`), saved.first_bytes(200))
  tab.store(:local, "tour", unreadable)
  tab.reload()
  expect tab.has_text(css(".unreadable"), "couldn’t be read, so this is the sample")
  tab.click("Download what was saved")
  expect tab.downloads()[0].text() == unreadable
}
