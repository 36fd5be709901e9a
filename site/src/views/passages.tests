import test_tabs { BrowserTab, css, open_tab }
import ../helpers/browsing { open_tour, save_elsewhere, saved_tour }
import ../helpers/problems { place }
import ../helpers/small_tours { passage_on, small_tour, tour_of }
import ../rules/score { Passage }
import ../rules/tour { Tour }

with test_tabs

fn enter(tab: BrowserTab, instrument: Str, from: Str, beat: Str = "", to: Str = "") {
  tab.click("Add a passage")
  tab.type("Instrument name", instrument)
  tab.type("From bar", from)
  tab.type("On beat", beat)
  tab.type("To bar", to)
  tab.click("Save passage")
}

fn cells(tab: BrowserTab, number: Int) -> List<Text> {
  tab.texts(css("tbody tr > :nth-child({number})"))
}

test "the table lists every passage once, in order, with its player" {
  tab = open_tour(small_tour())
  expect cells(tab, 1) == ["Drum", "Bells", "Block", "Gong", "Drum"]
  expect cells(tab, 2) == ["1–2", "1–4", "2", "5–6", "6"]
  expect cells(tab, 5) == ["Ana", "Ben", "Ana", "Ana", "Uncovered"]
}

test "a new instrument comes onto the platform, and stays after its last passage" {
  tab = open_tour(small_tour())
  enter(tab, "Anvil", "20", beat: "3", to: "21")
  enter(tab, " gONG ", "30")
  expect tab.count(css(".instrument")) == 5 and tab.is_visible("6 of 7 passages covered")
  tab.click("Delete Anvil, bars 20:3–21")
  expect tab.count(css(".instrument")) == 5 and tab.is_visible("Gong, bar 30")
  expect tab.has_text(css(".toast"), "Anvil stays until you take it off, under Halls.")
}

test "mistakes are explained, and a canceled form leaves nothing behind" {
  tab = open_tour(small_tour())
  for (instrument, from, beat, to, message) in [
    (" ", "3", "", "", "Name the instrument."),
    ("Anvil", "", "", "", "Give the passage’s first bar."),
    ("Anvil", "3", "5", "", "Bar 3 has only 4 beats."),
    ("Anvil", "3", "", "2", "The passage can’t end before it begins."),
  ] {
    enter(tab, instrument, from, beat, to)
    expect tab.is_visible(message)
    tab.click("Cancel")
  }

  expect tab.is_disabled("Undo")
  tab.click("Add a passage")
  expect tab.value("From bar") == "" and tab.count(css("form .alert")) == 0
}

test "an edit replaces the passage" {
  tab = open_tour(small_tour())
  tab.click("Edit Bells, bars 1–4")
  tab.type("To bar", "2")
  tab.type("Needs", "One hand")
  tab.type("Pinned to", "Ana")
  tab.click("Save passage")
  expect cells(tab, 3) == ["1", "1", "1", "2", "1"]
  expect cells(tab, 5)[1] == "Ana (pinned)" and tab.is_visible("Every passage is covered")
}

test "picking an instrument suggests its sticks" {
  tab = open_tour(small_tour())
  tab.click("Add a passage")
  tab.type("Instrument name", "tri")
  tab.click("Triangle")
  expect tab.value("Played with") == "triangle_beater" and tab.value("Needs") == "1"
}

// Has the form open on a passage that's pinned to Ben, while another tab removes a player.
fn edit_while_removing(name: Str) -> BrowserTab {
  var tour = small_tour()
  tour.pin(4, 1)
  tour.add_player()
  (tab, other) = (open_tour(tour), open_tab("/"))
  tab.click("Edit Bells, bars 1–4")
  other.click("Piece and players")
  other.click("Remove {name}")
  tab.click("Save passage")
  tab
}

fn pinned_players(tab: BrowserTab) -> List<Text> {
  cells(tab, 5).filter(cell => cell.ends_with("(pinned)"))
}

test "a pin in the open form stays with its player when another leaves" {
  expect pinned_players(edit_while_removing(each("Ana", "Player 3"))) == ["Ben (pinned)"]
}

test "the form won't save a pin to a player who has left" {
  tab = edit_while_removing("Ben")
  expect tab.is_visible("Ben is no longer one of the players.")
  tab.type("Pinned to", "Player 3")
  tab.click("Save passage")
  expect pinned_players(tab) == ["Player 3 (pinned)"]
}

test "a passage's beats and its pin are saved, and an edit to something else keeps them" {
  tab = open_tour(small_tour())
  tab.click("Edit Gong, bars 5–6")
  for (field, text) in [("On beat", "2"), ("Through beat", "3"), ("Pinned to", "Ana")] {
    tab.type(field, text)
  }

  tab.click("Save passage")
  tab.click("Edit Gong, bars 5:2–6:3")
  tab.type("Played with", "brushes")
  tab.click("Save passage")
  tab.click("Gong, bars 5:2–6:3")
  expect tab.has_text(css(".inspector"), "Ana plays it for 3.0 s, with brushes")
  expect pinned_players(tab) == ["Ana (pinned)"]
}

test "an open form doesn't overwrite a passage that another tab has added under the same id" {
  (tab, other) = (open_tour(small_tour()), open_tab("/"))
  tab.click("Edit Drum, bar 6")
  other.click("Delete Drum, bar 6")
  enter(other, "Anvil", "30")
  tab.click("Save passage")
  expect other.is_visible("Anvil, bar 30")
  expect tab.is_visible("Another tab has saved this as Anvil, bar 30. Save again to replace it.")
  tab.click("Save passage")
  expect other.is_visible("Drum, bar 6") and not other.is_visible("Anvil, bar 30")
}

type OtherEdit = pin | lengthen | delete_and_add | add | change_another

fn edited_elsewhere(other: OtherEdit) -> Tour {
  var tour = small_tour()
  (gong, drum) = (copy tour.passages[1], copy tour.passages[4])
  if other == :delete_and_add { tour.delete_passage(drum.id) }
  match other {
    :pin => tour.pin(drum.id, 1)
    :lengthen => tour.save_passage(Passage { ..drum, last_bar: 7 })
    :delete_and_add | :add => tour.save_passage(Passage { ..gong, id: tour.unused_id() })
    :change_another => tour.save_passage(Passage { ..gong, hands: 1 })
  }

  tour
}

test "no step here loses a passage as another tab saved it, however late the news comes" {
  set_time_limit(120s)
  tab = open_tour(small_tour())
  tab.press_in(css("[aria-label=Gong]"), "left")  // This leaves something to undo.
  step = each("Edit Drum, bar 6", "Add a passage", "Undo", "Duplicate Gong")
  if step == "Duplicate Gong" { tab.click("Halls") }
  has_form = step == "Edit Drum, bar 6" or step == "Add a passage"
  if has_form {
    tab.click(step)
    for (field, text) in [("Instrument name", "Bells"), ("From bar", "2")] { tab.type(field, text) }
  }

  theirs = edited_elsewhere(each(OtherEdit.all))
  save_elsewhere(tab, theirs, is_heard: has_form and each(true, false))
  tab.click(if has_form { "Save passage" } else { step })
  for passage in theirs.passages.filter(passage => not small_tour().passages.has(passage)) {
    expect saved_tour(tab).passages.has(passage)
  }
}

test "an instrument stays where it was put when its name is corrected" {
  tab = open_tour(small_tour())
  tab.click("Edit Bells, bars 1–4")
  tab.type("Instrument name", "Big bells")
  tab.click("Save passage")
  expect tab.attribute(css("[aria-label='Big bells']"), "transform") == "translate(1000 200)"
}

// The second hall has a duplicate.
fn tour_with_brake_drum(name: Str) -> Tour {
  passages = [passage_on(name, 1, 1), passage_on(name, 5, 5, pin: 1)]
  var tour = tour_of(["Ana", "Ben"], 1400, [(name, 200, 300)], passages)
  tour.add_hall()
  tour.hall().set_out(name)
  tour
}

test "an instrument's capitals are corrected in every passage and hall, as one step to undo" {
  tab = open_tour(tour_with_brake_drum("brake Drum"))
  tab.click("Edit brake Drum, bar 1")
  tab.type("Instrument name", "Brake drum")
  tab.click("Save passage")
  expect cells(tab, 1) == ["Brake drum", "Brake drum"]
  expect saved_tour(tab) == tour_with_brake_drum("Brake drum")
  expect tab.count(css(".instrument[aria-label='Brake drum 2']")) == 1

  enter(tab, "BRAKE DRUM", "9")
  expect cells(tab, 1) == ["Brake drum", "Brake drum", "Brake drum"]
  for _ in 0..2 { tab.click("Undo") }
  expect saved_tour(tab) == tour_with_brake_drum("brake Drum") and tab.is_disabled("Undo")
}

// Each hall also has a cowbell that nobody plays, as a piece from a file may. Without the spots
// beside it, Ana would have no time for her first walk.
fn tour_with_names(names: [Str]) -> Tour {
  var tour = tour_of(
    ["Ana"],
    1400,
    [(names[0], 200, 300), ("Cowbell", 380, 300), (names[1], 500, 300), (names[2], 1200, 300)],
    [
      passage_on(names[0], 1, 1),
      passage_on(names[1], 3, 3, pin: 0),
      passage_on(names[2], 9, 9),
      passage_on(names[0], 20, 20),
    ],
  )

  tour.add_hall()
  tour.hall().placements.insert(0, place(names[0], 900))
  tour
}

test "other capitals for a passage's own instrument change its name and nothing else" {
  set_time_limit(120s)
  names = ["brake Drum", "Snare drum", "éCLAIR tin"]
  (edited, typed, saved) = each(
    (0, "Brake drum", "Brake drum"),
    (0, " BRAKE DRUM ", "BRAKE DRUM"),
    (0, "brake Drum", "brake Drum"),
    (1, "snare DRUM", "Snare drum"),
    (2, "Éclair tin", "Éclair tin"),
  )

  tab = open_tour(tour_with_names(names))
  tab.click("Edit {names[edited]}, bar {[1, 3, 9][edited]}")
  tab.type("Instrument name", typed)
  tab.click("Save passage")
  corrected = names.map(name => if name == names[edited] { saved } else { name })
  expect saved_tour(tab) == tour_with_names(corrected)
  expect cells(tab, 5) == ["Ana", "Ana (pinned)", "Ana", "Ana"]
}

test "a stray click beside the form doesn't throw away what was typed, but Escape does" {
  tab = open_tour(small_tour())
  tab.click("Add a passage")
  tab.type("From bar", "30")
  tab.point_at(css("dialog[open]"), -50, 20)
  tab.pointer_down()
  tab.pointer_up()
  expect tab.value("From bar") == "30"
  tab.press("escape")
  expect not tab.is_visible("New passage")
}
