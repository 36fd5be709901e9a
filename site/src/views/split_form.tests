import test_tabs { BrowserTab, css, open_tab }
import ../helpers/browsing {
  download, headline, open_file, open_tour, save_elsewhere, saved_tour, settled_rows, split,
}
import ../helpers/small_tours { passage_on, small_tour, tour_of, tour_with_offbeat_drum }
import ../rules/score { Passage }
import ../rules/tour { Tour }

with test_tabs

const toms = "Tom-toms, bars 33–37"

fn selected(tab: BrowserTab) -> Text? {
  tab.attribute(css(".block[aria-pressed=true]"), "aria-label")
}

fn part(tab: BrowserTab, player: Size) -> List<Text> {
  tab.click("Running parts")
  tab.texts(css(".workbench .part.player-{player} li > *"))
}

fn description(tab: BrowserTab, title: Str) -> Text {
  tab.click(title)
  tab.texts(css(".inspector > p"))[0]
}

test "a split saves all but the last bar of the tom-toms, as one step to undo" {
  set_time_limit(120s)
  tab = open_tab("/")
  tab.click(toms)
  expect tab.value("Split at bar") == "34"
  split(tab, toms, "37")
  expect headline(tab) == "25 of 28 passages covered" and selected(tab) == "Tom-toms, bars 33–36"
  expect tab.has_text(css(".inspector"), "plays it for 6.4 s, with snare sticks (both hands).")
  expect tab.value("Split at bar") == "34"
  expect tab.is_visible("Edit Tom-toms, bars 33–36") and tab.is_visible("Edit Tom-toms, bar 37")

  tab.click("Undo")
  expect headline(tab) == "24 of 27 passages covered" and selected(tab) == toms
  expect tab.is_disabled("Undo")
  for button in ["Redo", "Close the passage"] { tab.click(button) }
  expect headline(tab) == "25 of 28 passages covered"
  expect tab.texts(css(".moment button"))
    == ["Triangle, bars 19–22", "Tubular bells, bars 28–29", "Tom-toms, bar 37"]
}

fn has_both_halves(tab: BrowserTab) -> Bool {
  tab.is_visible("Tom-toms, bars 33–36")
    and tab.is_visible("Edit Tom-toms, bar 37")
    and not tab.is_visible(toms)
}

test "a split holds in every hall, after a reload, in a second tab and from a file" {
  set_time_limit(120s)
  tab = open_tab("/")
  tab.click("Tour")
  expect settled_rows(tab) == [
    "Corn Exchange Tonight | 24 of 27 | Complete",
    "Playhouse | 25 of 27 | Complete",
    "Cathedral | 23 of 27 | Complete",
  ]

  split(tab, toms, "37")
  expect settled_rows(tab) == [
    "Corn Exchange Tonight | 25 of 28 | Complete",
    "Playhouse | 26 of 28 | Complete",
    "Cathedral | 24 of 28 | Complete",
  ]

  tab.reload()
  expect has_both_halves(tab) and has_both_halves(open_tab("/"))
  elsewhere = open_tab("/", browser: "laptop")
  expect not has_both_halves(elsewhere)
  open_file(elsewhere, download(tab))
  expect has_both_halves(elsewhere)
}

test "each half can be split again, deleted or edited by itself, but one bar can't be split" {
  set_time_limit(120s)
  tab = open_tab("/")
  split(tab, toms, "37")
  expect tab.is_visible("Split at bar") and tab.is_visible("Split")
  tab.click(css(".uncovered [aria-label='Tom-toms, bar 37']"))
  expect not tab.is_visible("Split at bar") and not tab.is_visible("Split")
  split(tab, "Tom-toms, bars 33–36", "35")
  expect headline(tab) == "26 of 29 passages covered" and selected(tab) == "Tom-toms, bars 33–34"

  for button in ["Undo", "Delete Tom-toms, bar 37"] { tab.click(button) }
  expect headline(tab) == "25 of 27 passages covered" and selected(tab) == "Tom-toms, bars 33–36"
  for button in ["Undo", "Edit this passage"] { tab.click(button) }
  tab.type("From bar", "35")
  tab.click("Save passage")
  expect selected(tab) == "Tom-toms, bars 35–36" and tab.value("Split at bar") == "36"
  expect tab.is_visible("Edit Tom-toms, bar 37")
}

test "anything but a bar from the second to the last is refused, and leaves nothing to undo" {
  set_time_limit(120s)
  tab = open_tab("/")
  for typed in ["33", "38", "0", "34.5", "", "-35", "35x", "10000", "99999999999999999999"] {
    split(tab, toms, typed)
    expect tab.texts(css(".splitting [role=alert]")) == ["Choose a bar from 34 to 37."]
  }

  tab.click("Tubular bells, bars 1–2")
  expect tab.value("Split at bar") == "2" and tab.count(css(".splitting [role=alert]")) == 0
  split(tab, "Tubular bells, bars 1–2", "3")
  expect tab.texts(css(".splitting [role=alert]")) == ["Choose bar 2."]
  expect headline(tab) == "24 of 27 passages covered" and tab.is_disabled("Undo")

  tab.type("Split at bar", " 2 ")
  tab.press("enter")
  expect selected(tab) == "Tubular bells, bar 1" and tab.count(css(".splitting")) == 0
}

test "the halves keep the beats that the passage began and ended on" {
  (bar, first, second) = each(
    ("3", ("bars", "1:3–2", "3.0"), ("bars", "3–4:2", "3.0")),
    ("2", ("bar", "1:3–1", "1.0"), ("bars", "2–4:2", "5.0")),
    ("4", ("bars", "1:3–3", "5.0"), ("bar", "4–4:2", "1.0")),
  )

  tab = open_tour(tour_with_offbeat_drum())
  split(tab, "Snare drum, bars 1:3–4:2", bar)
  playing = "Snare drum · snare sticks, both hands"
  expect part(tab, 0) == [first.1, playing, second.1, playing]
  for (noun, bars, seconds) in [first, second] {
    expect description(tab, "Snare drum, {noun} {bars}").starts_with("Ana plays it for {seconds} s")
  }
}

test "a split in the accelerando follows the tempo, and its player just plays on" {
  set_time_limit(120s)
  tab = open_tab("/")
  split(tab, "Cymbal, bars 7–11", "10")
  expect headline(tab) == "25 of 28 passages covered"
  expect description(tab, "Cymbal, bars 7–9").starts_with("Ana plays it for 8.8 s")
  expect description(tab, "Cymbal, bars 10–11").starts_with("Ana plays it for 4.8 s")
  (lines, playing) = (part(tab, 0), "Cymbal · soft mallets, both hands")
  at = lines.find("7–9") else panic("Ana has the first half")
  expect lines[at..at + 4] == ["7–9", playing, "10–11", playing]
}

fn lines_of(tab: BrowserTab, player: Size) -> Text {
  bars = tab.texts(css(".workbench .part.player-{player} li > b"))
  names = tab.texts(css(".workbench .part.player-{player} li strong"))
  List.filled_by(bars.size, i => "{names[i]} {bars[i]}").sorted().join(", ")
}

test "one player hands over to another at the bar line" {
  tour = tour_of(
    ["Ana", "Ben"],
    1400,
    [
      ("Tom-toms", 200, 300),
      ("Woodblock", 420, 300),
      ("Cymbal", 570, 300),
      ("Cowbell", 720, 300),
      ("Snare drum", 940, 300),
    ],
    [
      passage_on("Cymbal", 1, 8, hands: 1),
      passage_on("Woodblock", 1, 4, hands: 1),
      passage_on("Cowbell", 5, 8, hands: 1),
      passage_on("Snare drum", 1, 2),
      passage_on("Tom-toms", 7, 8),
    ],
  )

  tab = open_tour(tour)
  expect headline(tab) == "4 of 5 passages covered"
  split(tab, "Cymbal, bars 1–8", "5")
  tab.click("Running parts")
  expect headline(tab) == "Every passage is covered"
  expect [lines_of(tab, 0), lines_of(tab, 1)].sorted()
    == ["Cowbell 5–8, Cymbal 5–8, Snare drum 1–2", "Cymbal 1–4, Tom-toms 7–8, Woodblock 1–4"]
}

test "a pinned passage's halves are both pinned, until one is released" {
  set_time_limit(120s)
  tab = open_tab("/")
  tab.click("Cymbal, bars 7–11")
  tab.type("Split at bar", "10")
  tab.type("Pin to", "Ben")
  tab.click("Split")
  expect tab.texts(css("tbody td")).count(cell => cell == "Ben (pinned)") == 2
  tab.type("Pin to", "Whoever is free")
  tab.click("Cymbal, bars 10–11")
  expect tab.value("Pin to") == "1"
    and tab.texts(css("tbody td")).count(cell => cell == "Ben (pinned)") == 1
}

test "splitting a learned passage is no change, and a half that nobody learned is one" {
  set_time_limit(120s)
  tab = open_tab("/")
  tab.click("Keep these parts")
  split(tab, "Cymbal, bars 7–11", "10")
  tab.click("Close the passage")
  expect tab.is_visible("Everyone plays what they learned")
    and not part(tab, 0).any(line => line.contains("tonight"))
  split(tab, toms, "37")
  tab.click("Close the passage")
  expect tab.texts(css(".change button")) == ["Tom-toms, bars 33–36: added to Ben's part"]
  expect part(tab, 1).count(line => line.contains("New tonight")) == 1
}

const bells = "Bells, bars 1–4"

// The bells are pinned to Ben.
fn pinned_tour() -> Tour {
  var tour = small_tour()
  tour.pin(4, 1)
  tour
}

fn about_to_split_bells() -> BrowserTab {
  tab = open_tour(pinned_tour())
  tab.click(bells)
  tab.type("Split at bar", "3")
  tab
}

type OtherEdit = lengthen | shorten | change_sticks | unpin | split | replace

fn edited_elsewhere(other: OtherEdit) -> Tour {
  var tour = pinned_tour()
  passage = copy tour.passages[3]
  match other {
    :lengthen => tour.save_passage(Passage { ..passage, last_bar: 8 })
    :shorten => tour.save_passage(Passage { ..passage, first_bar: 3 })
    :change_sticks => tour.save_passage(Passage { ..passage, sticks: :bow })
    :unpin => tour.pin(passage.id, none)
    :split => tour.split_passage(3, 4)
    :replace => tour.save_passage(Passage { ..passage, instrument: "Anvil" })
  }

  tour
}

test "nothing is split if another tab has changed the passage, however late the news comes" {
  set_time_limit(120s)
  (tab, theirs) = (about_to_split_bells(), edited_elsewhere(each(OtherEdit.all)))
  save_elsewhere(tab, theirs, is_heard: each(true, false))
  tab.click("Split")
  expect tab.has_text(css(".toast"), "Another tab has changed this passage, so nothing was split.")
  expect saved_tour(tab) == theirs and tab.is_disabled("Undo")

  tab.click("Split")
  expect saved_tour(tab).passages.size == theirs.passages.size + 1
}

test "the page still says so when the passage is gone, or is down to one bar" {
  tab = about_to_split_bells()
  var theirs = pinned_tour()
  done = each("deleted", "changed")
  if done == "deleted" { theirs.delete_passage(4) } else { theirs.split_passage(3, 2) }
  save_elsewhere(tab, theirs, is_heard: false)
  tab.click("Split")
  expect tab.has_text(css(".toast"), "Another tab has {done} this passage, so nothing was split.")
  expect saved_tour(tab) == theirs and not tab.is_visible("Split")
}

test "another tab's other edits don't stop a split, and aren't lost by it" {
  tab = about_to_split_bells()
  var theirs = pinned_tour()
  theirs.remove_player(0)
  theirs.delete_passage(1)
  theirs.save_passage(Passage { ..passage_on("Gong", 20, 21), id: theirs.unused_id() })
  save_elsewhere(tab, theirs, is_heard: each(true, false))
  tab.click("Split")
  theirs.split_passage(2, 3)
  expect saved_tour(tab) == theirs and selected(tab) == "Bells, bars 1–2"
}

test "a passage can be split at once when it's been typed for or edited since another tab's edit" {
  (tab, other) = (about_to_split_bells(), open_tab("/"))
  split(other, bells, "4")
  expect selected(tab) == "Bells, bars 1–3" and tab.value("Split at bar") == "2"
  (field, text) = each(("Split at bar", "2"), ("Pin to", "Ana"))
  tab.type(field, text)
  tab.click("Split")
  expect other.texts(css("tbody tr > :nth-child(2)")) == ["1–2", "1", "2", "2–3", "4", "5–6", "6"]
  for button in ["Undo", "Split"] { tab.click(button) }
  expect selected(tab) == "Bells, bar 1" and tab.count(css(".toast")) == 0
}
