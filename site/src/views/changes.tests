import test_tabs { BrowserTab, css, open_tab }
import ../helpers/browsing { download, open_file, open_tour, save_elsewhere, verdict }
import ../helpers/edits { kept, learned_as_pinned, shifted }
import ../helpers/long_tours { dense_tour, long_tour }
import ../helpers/small_tours {
  learned_tour, passage_on, three_halls, tour_with_new_woodblock, tour_with_two_new_woodblocks,
}
import ../rules/score { Passage }

with test_tabs

const unchanged = "Everyone plays what they learned"
const certain = "No other sharing does better with these learned parts."

fn listed(tab: BrowserTab) -> List<Text> { tab.texts(css(".change button, .unchanged")) }
fn causes(tab: BrowserTab) -> List<Text> { tab.texts(css(".change li")) }

fn lane(tab: BrowserTab, player: Size) -> List<Text> {
  tab.texts(css(".lane.player-{player} .block"))
}

fn pin(tab: BrowserTab, title: Str, player: Str) {
  tab.click(css(".block[aria-label='{title}']"))
  tab.type("Pin to", player)
  tab.press("escape")
}

test "a passage moves only in a hall where its learner can't get to it, and says why" {
  tab = open_tour(learned_tour())
  expect listed(tab) == [unchanged]
  tab.type("Tonight’s hall", "Wide")
  expect verdict(tab) == ["Every passage is covered", "2 players can play it here.", certain]
  expect listed(tab) == ["Woodblock, bar 4: from Ana to Ben"]
  expect causes(tab) == ["Ana has 2.0 s after Snare drum, but needs 5.0 s to walk."]
  tab.click("Woodblock, bar 4: from Ana to Ben")
  expect tab.is_visible("Bar 4, beat 1")
    and tab.texts(css(".changed :is(p, li)")) == [
      "It’s a change tonight: from Ana to Ben.",
      "Ana has 2.0 s after Snare drum, but needs 5.0 s to walk.",
    ]
}

test "keeping replaces the record, and keeping and forgetting are each one step to undo" {
  tab = open_tour(learned_tour())
  tab.type("Tonight’s hall", "Wide")
  tab.click("Keep these parts")
  expect listed(tab) == [unchanged]
  tab.type("Tonight’s hall", "Home")
  expect listed(tab) == ["Woodblock, bar 4: from Ben to Ana"]
  tab.click("Forget the learned parts")
  expect listed(tab) == [] and not tab.is_visible("Forget the learned parts")
  tab.click("Undo")
  expect listed(tab) == ["Woodblock, bar 4: from Ben to Ana"]
  for _ in 0..2 { tab.click("Undo") }
  expect listed(tab) == ["Woodblock, bar 4: from Ana to Ben"]
}

test "a learner keeps a passage though another player is nearer, unless it's pinned to them" {
  tab = open_tour(learned_tour(9))
  tab.type("Tonight’s hall", "Wide")
  tab.click("Running parts")
  expect listed(tab) == [unchanged]
  expect tab.texts(css(".workbench .player-0 .before")) == ["Walk 6.0 m (7.0 s to spare)"]
  pin(tab, "Woodblock, bar 9", "Ben")
  expect listed(tab) == ["Woodblock, bar 9: from Ana to Ben"]
  expect causes(tab) == ["It’s pinned to Ben."]
  pin(tab, "Woodblock, bar 9", "Whoever is free")
  expect listed(tab) == [unchanged] and lane(tab, 0) == ["Snare drum", "Woodblock"]
  tab.click("Forget the learned parts")
  expect [lane(tab, 0), lane(tab, 1)].has(["Cowbell", "Woodblock"])
}

test "removing a player while a change is listed leaves the others' names right" {
  var tour = learned_tour()
  tour.tonight = 1
  tab = open_tour(tour)
  for button in ["Piece and players", "Remove Ana"] { tab.click(button) }
  expect listed(tab) == ["Woodblock, bar 4: added to Ben's part"] and causes(tab) == []
}

test "a dropped passage is a change, and an impossible moment too" {
  tab = open_tour(learned_tour())
  tab.type("Tonight’s hall", "Middle")
  expect verdict(tab) == ["2 of 3 passages covered", certain]
  expect listed(tab) == ["Woodblock, bar 4: dropped from Ana's part"]
  expect causes(tab) == ["Ana has 2.0 s after Snare drum, but needs 3.4 s to walk."]
  expect tab.texts(css(".moment button")) == ["Woodblock, bar 4"]
}

test "a passage whose instrument is missing is dropped, and says so" {
  var tour = learned_tour()
  tour.hall().placements.pop()
  tab = open_tour(tour)
  expect listed(tab) == ["Woodblock, bar 4: dropped from Ana's part"]
  expect causes(tab) == ["It isn’t on this platform."]
}

// In Wide, the new passage is only played because Ana has lost the woodblock.
test "a change is blamed on what's really in the way, and not on what fills the gap" {
  var tour = learned_tour()
  tour.save_passage(Passage { ..passage_on("Snare drum", 4, 4), id: 3 })
  tour.tonight = 1
  tab = open_tour(tour)
  expect listed(tab)
    == ["Woodblock, bar 4: from Ana to Ben", "Snare drum, bar 4: added to Ana's part"]
  expect causes(tab) == ["Ana has 2.0 s after Snare drum, but needs 5.0 s to walk."]
}

test "a new passage moves nobody's, until it's pinned" {
  tab = open_tour(tour_with_new_woodblock())
  expect verdict(tab) == ["2 of 3 passages covered", certain] and listed(tab) == [unchanged]
  pin(tab, "Woodblock, bars 2–9", "Ben")
  expect tab.is_visible("Every passage is covered")
  expect listed(tab)
    == ["Woodblock, bars 2–9: added to Ben's part", "Cowbell, bars 9–10: from Ben to Ana"]
  expect causes(tab) == ["Ben has too few hands free while playing Woodblock."]
}

test "a learned passage outweighs two new ones, but not a pin" {
  tab = open_tour(tour_with_two_new_woodblocks())
  expect verdict(tab) == ["1 of 3 passages covered", certain] and listed(tab) == [unchanged]
  pin(tab, "Woodblock, bar 1", "Ana")
  expect listed(tab) == [
    "Snare drum, bars 1–4: dropped from Ana's part",
    "Woodblock, bar 1: added to Ana's part",
    "Woodblock, bar 3: added to Ana's part",
  ]
}

test "the record follows edits, and is the same after a reload, in a second tab and from a file" {
  passages = [
    passage_on("Snare drum", 1, 1, pin: 0),
    passage_on("Woodblock", 5, 5, pin: 1),
    passage_on("Cowbell", 9, 9, pin: 2),
  ]

  tab = open_tour(learned_as_pinned(three_halls(["Ana", "Ben", "Chi"], passages)))
  tab.click("Edit Woodblock, bar 5")
  for field in ["From bar", "To bar"] { tab.type(field, "6") }
  tab.click("Save passage")
  expect listed(tab) == [unchanged]

  for button in ["Delete Cowbell, bar 9", "Add a passage"] { tab.click(button) }
  tab.type("Instrument name", "Cowbell")
  tab.type("From bar", "9")
  tab.click("Save passage")
  expect listed(tab).size == 1 and listed(tab)[0].starts_with("Cowbell, bar 9: added to ")
  for _ in 0..2 { tab.click("Undo") }
  expect listed(tab) == [unchanged]

  for button in ["Piece and players", "Remove Ana"] { tab.click(button) }
  added: List<Text> = ["Snare drum, bar 1: added to Ben's part"]
  expect listed(tab) == added
  expect lane(tab, 0) == ["Snare drum", "Woodblock"] and lane(tab, 1) == ["Cowbell"]
  tab.reload()
  expect listed(tab) == added and listed(open_tab("/")) == added

  file = download(tab)
  for button in ["New", "The sample piece", "Replace"] { tab.click(button) }
  expect listed(tab) == []
  open_file(tab, file)
  expect tab.is_visible("Every passage is covered") and listed(tab) == added
}

test "the sample's parts hold from the Corn Exchange to the other halls" {
  tab = open_tab("/")
  expect listed(tab) == []
  tab.click("Keep these parts")
  expect verdict(tab) == ["24 of 27 passages covered", certain] and listed(tab) == [unchanged]
  tab.type("Tonight’s hall", "Playhouse")
  expect verdict(tab) == ["25 of 27 passages covered", certain]
  expect listed(tab) == ["Tom-toms, bars 33–37: added to Ben's part"]
  tab.type("Tonight’s hall", "Cathedral")
  expect listed(tab).count(line => line.contains(": dropped")) == 2
  expect listed(tab).count(line => line.contains(": from")) == 4
}

test "with learned parts, the verdict says when the search was cut short" {
  set_time_limit(120s)
  tab = open_tour(shifted(kept(long_tour(0, 400)), :wider))
  expect verdict(tab)
    == ["122 of 180 passages covered", "This is the best found before the search was cut short."]
}

test "if everything is covered, the verdict still says when there might be fewer changes" {
  set_time_limit(120s)
  verdicts = verdict(open_tour(shifted(kept(dense_tour(1, 20, 6)), :wider)))
  expect verdicts == [
    "Every passage is covered",
    "6 players can play it here.",
    "The search was cut short, so there might be a sharing with fewer changes.",
  ]
}

test "parts aren't kept unseen, if another tab has changed the piece and the news is late" {
  tab = open_tour(learned_tour())
  var newer = learned_tour()
  newer.tonight = 1
  save_elsewhere(tab, newer, is_heard: false)
  tab.click("Keep these parts")
  expect tab.has_text(css(".toast"), "Another tab has changed the piece")
  expect listed(tab) == ["Woodblock, bar 4: from Ana to Ben"]
}

test "a passage keeps the learner that another tab gives it while its form is open" {
  var tour = learned_tour()
  tour.forget_parts()
  tab = open_tour(tour)
  tab.click("Edit Woodblock, bar 4")
  open_tab("/").click("Keep these parts")
  tab.type("To bar", "5")
  tab.click("Save passage")
  expect tab.is_visible("Edit Woodblock, bars 4–5") and listed(tab) == [unchanged]
}
