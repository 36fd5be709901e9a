import json
import ./floor { Spot }
import ./sharing { solve }
import ./tempo { Beat, Mark }

fn gong(id: Int, pin: Size? = none) -> Passage {
  Passage { id, first_bar: 1, last_bar: 1, instrument: "Gong", sticks: :bow, hands: 2, pin }
}

// Bars 1 and 2 have four beats of half a second, and the rest have three of a second.
fn milliseconds_of(
  first_bar: Bar,
  first_beat: Beat,
  last_bar: Bar,
  last_beat: Beat?,
) -> (Int, Int) {
  var tour = Tour.blank()
  tour.tempo.set(Mark { bar: 1, beats: 4, bpm: 120 })
  tour.tempo.set(Mark { bar: 3, beats: 3, bpm: 60 })
  tour.save_passage(Passage { ..gong(1), first_bar, first_beat, last_bar, last_beat })
  cue = tour.problem().cues[0]
  (cue.start / 1000, cue.end / 1000)
}

test milliseconds_of {
  1, 1, 1, none    => (0, 2000)
  1, 2, 1, 2       => (500, 1000)
  2, 4, 3, 1       => (3500, 5000)
  3, 2, 4, none    => (5000, 10_000)
  3, 4, 3, 4       => (6000, 7000)
  9999, 1, 9999, 2 => (29_992_000, 29_994_000)
}

fn three_pinned() -> Tour {
  var tour = Tour.blank()
  for player in 0..3 { tour.save_passage(gong(player + 1, pin: player)) }
  tour
}

fn pins_without(player: Size) -> List<Text> {
  var tour = three_pinned()
  tour.remove_player(player)
  tour.passages.map(passage => passage.pin.map(pin => tour.players[pin]) else "nobody")
}

test pins_without {
  0 => ["nobody", "Player 2", "Player 3"]
  1 => ["Player 1", "nobody", "Player 3"]
  2 => ["Player 1", "Player 2", "nobody"]
}

fn read_back(from: Str, to: Str, is_first_version: Bool) -> Tour? {
  text = json.encode(three_pinned()).replace(from, to)
  json.try_decode<Tour>(if is_first_version { text.replace(`"stet_version":2,`, "") } else { text })
}

test "a piece that the first version saved still opens, without any pin to a missing player" {
  expect read_back(`"pin":2`, `"pin":2`, true) == three_pinned()
  expect read_back(`"pin":2`, `"pin":3`, true)?.passages.map(passage => passage.pin)
    == [some(0), some(1), none]
}

test "a piece with a repeated id, or a new one with a pin to nobody, isn't read" {
  expect read_back(`"id":2`, `"id":1`, each(true, false)) is none
  expect read_back(`"pin":2`, `"pin":3`, false) is none
}

// The piece's passages are on these instruments, and one is saved with this name. A position past
// the last is a new passage.
fn names_after(names: [Str], edited: Int, typed: Str) -> List<Text> {
  var tour = Tour.blank()
  for id, instrument in names { tour.save_passage(Passage { ..gong(id), instrument }) }
  tour.enter_passage(Passage { ..gong(edited), last_bar: 2, instrument: typed })
  used = tour.passages.map(passage => passage.instrument)
  expect tour.passages[edited].last_bar == 2

  // If the passage goes to an instrument that's there already, its old one stays.
  var wanted = Set<Text>.of(used)
  if names.has(used[edited]) and names.get(edited) is some(left) { wanted.add(left) }
  expect Set<Text>.of(tour.hall().placements.map(placed => placed.instrument)) == wanted
  used
}

test names_after {
  ["anvil", "saw", "anvil"], 0, "Anvil" => ["Anvil", "saw", "Anvil"]
  ["anvil", "saw"], 2, "Anvil"          => ["anvil", "saw", "anvil"]
  ["anvil", "saw"], 1, "Anvil"          => ["anvil", "anvil"]
  ["anvil", "anvil"], 0, "Anvils"       => ["Anvils", "anvil"]
  ["anvil", "saw"], 1, "GONG"           => ["anvil", "Gong"]
  ["Gong", "Gong"], 0, "GONG"           => ["Gong", "Gong"]

  // Only a file can have a catalog's name in other capitals, or two spellings of one name.
  ["gong", "gong"], 0, "gong"           => ["gong", "gong"]
  ["gong", "gong"], 0, "GONG"           => ["Gong", "Gong"]
  ["saw", "saw", "Saw"], 0, "Saw"       => ["Saw", "saw", "Saw"]
}

type Name = gong | bell | tom
type Slot = Int where 0 <= it <= 3

type Edit =
  | save(Slot, Name)
  | delete(Slot)
  | duplicate(Slot)
  | take_off(Slot)
  | nudge(Slot, u8)
  | add_hall

fn Tour.apply(edit self, change: Edit) {
  count = @hall().placements.size
  match change {
    :save(id, name) => @save_passage(Passage { ..gong(id), instrument: name.name })
    :delete(id) => @delete_passage(id)
    :duplicate(i) => if i < count { @hall().set_out(copy @hall().placements[i].instrument) }
    :take_off(i) => if @can_take_off(i) { _ = @hall().placements.remove(i) }
    :nudge(i, x) => if i < count { @hall().move(i, 100 + Int(x) * 4, 100) }
    :add_hall => @add_hall()
  }
}

fn layouts(tour: Tour) -> List<List<Spot>> {
  tour.halls.map(hall => hall.placements.map(placed => placed.spot))
}

test "each hall has all the piece's instruments, and loses a spot only when one is taken off" (
  edits: List<Edit>,
) {
  var tour = Tour.blank()
  for change in edits[..min(20, edits.size)] {
    before = copy tour
    tour.apply(change)
    for hall in tour.halls {
      expect tour.passages.all(passage => hall.has(passage.instrument))
    }

    if change is :nudge(_, _) | :take_off(_) { continue }
    for i, spots in layouts(before) {
      expect layouts(tour)[i][..spots.size] == spots

      // Nothing is set out but an instrument that's missing, or a duplicate that was asked for.
      for placed in tour.halls[i].placements[spots.size..] {
        expect change is :duplicate(_)
          or (tour.calls_for(placed.instrument) and not before.halls[i].has(placed.instrument))
      }
    }
  }
}

test "an instrument that was left on the platform is played where it stands, and isn't doubled" {
  var tour = Tour.blank()
  for id, instrument in ["Gong", "Saw"] { tour.save_passage(Passage { ..gong(id), instrument }) }
  halls = copy tour.halls
  tour.delete_passage(0)
  tour.save_passage(gong(each(1, 2)))
  expect tour.halls == halls
}

// Each of three players learned one passage, and nobody could play the fourth.
fn three_learned() -> Tour {
  var tour = Tour.blank()
  for player in 0..3 {
    bar = 1 + 4 * player
    tour.save_passage(Passage { ..gong(player + 1, pin: player), first_bar: bar, last_bar: bar })
  }

  tour.save_passage(gong(4))
  tour.keep_parts(solve(tour.problem()).plan)
  for id in 1..=3 { tour.pin(id, none) }
  tour
}

fn learners(tour: Tour) -> List<Text> {
  tour.passages.map(passage => {
    (tour.learned else panic("there's a record")).get(passage.id)
        .map(lesson => tour.players[lesson.player])
      else "nobody"
  })
}

test "a passage keeps its learner through an edit and a pin, but not if it's entered again" {
  var tour = three_learned()
  tour.enter_passage(Passage { ..gong(2, pin: 0), instrument: "Saw", last_bar: 7 })
  expect learners(tour) == ["Player 1", "Player 2", "Player 3", "nobody"]
  for id in [3, 4] { tour.delete_passage(id) }
  expect tour.unused_id() == 3
  tour.enter_passage(gong(3))
  expect learners(tour) == ["Player 1", "Player 2", "nobody"]
}

fn learners_without(player: Size) -> List<Text> {
  var tour = three_learned()
  tour.remove_player(player)
  learners(tour)
}

test learners_without {
  0 => ["nobody", "Player 2", "Player 3", "nobody"]
  1 => ["Player 1", "nobody", "Player 3", "nobody"]
  2 => ["Player 1", "Player 2", "nobody", "nobody"]
}

test "the record is saved with the piece, and isn't read if it names a missing player or passage" {
  text = json.encode(three_learned())
  expect json.try_decode<Tour>(text) == three_learned()
  expect json.try_decode<Tour>(text.replace(`"player":2`, `"player":3`)) is none
  expect json.try_decode<Tour>(text.replace(`"id":3`, `"id":5`)) is none
}

test "a piece whose parts are forgotten is saved just as an older one was" {
  var tour = three_learned()
  tour.forget_parts()
  expect not json.encode(tour).contains("learned")
  expect json.decode<Tour>(json.encode(tour)).learned is none
}
