// What page tests do in a tab, and read back from it.
import json
import test_tabs { BrowserTab, becomes_true, css, open_blank_tab }
import ../rules/tour { Tour }

pub fn open_tour(tour: Tour) -> BrowserTab {
  tab = open_blank_tab()
  save_elsewhere(tab, tour)
  tab.visit("/")
  tab
}

pub fn saved_tour(tab: BrowserTab) -> Tour {
  json.decode<Tour>(tab.stored(:local, "tour") else panic("it was stored"))
}

// Saves the tour as another tab would. If this one doesn't hear of it, the news is late.
pub fn save_elsewhere(tab: BrowserTab, tour: Tour, is_heard: Bool = true) {
  tab.store(:local, "tour", json.encode(tour), is_heard: is_heard)
}

// Presses Download, and returns what's in the file.
pub fn download(tab: BrowserTab) -> List<u8> {
  tab.click("Download")
  (tab.downloads().last() else panic("a file was downloaded")).body
}

pub fn open_file(tab: BrowserTab, contents: [u8]) {
  tab.add_file("piece.json", "application/json", contents)
  tab.type(css("input[type=file]"), "piece.json")
}

pub fn scrub_to(tab: BrowserTab, seconds: Int) {
  tab.type("Position in the piece", "{seconds * 4}")
}

pub fn split(tab: BrowserTab, title: Str, bar: Str) {
  tab.click(title)
  tab.type("Split at bar", bar)
  tab.click("Split")
}

// Returns the first line of the verdict, which says how many passages are covered.
pub fn headline(tab: BrowserTab) -> Text { tab.texts(css(".verdict h2"))[0] }

pub fn verdict(tab: BrowserTab) -> List<Text> { tab.texts(css(".verdict > *")) }

// Returns the names of the impossible moments. It first closes any passage that hides them.
pub fn uncovered(tab: BrowserTab) -> List<Text> {
  tab.press("escape")
  tab.texts(css(".moment button"))
}

// Returns the Tour tab's rows as they are now, even if some are still being worked out.
pub fn shown_rows(tab: BrowserTab) -> List<Text> {
  cells = tab.texts(css(".itinerary td"))
  cells.chunks(tab.count(css(".itinerary th"))).map(row => row.join(" | "))
}

pub fn settled_rows(tab: BrowserTab) -> List<Text> {
  expect becomes_true(60s, () => not tab.has_text(css(".itinerary"), "Working…"))
  shown_rows(tab)
}
