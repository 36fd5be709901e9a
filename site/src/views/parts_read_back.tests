// Reads whole running parts back from the page, and checks each line against the plan. What should
// be printed is worked out here, without the routes or the page's own wording.
import test_tabs { css }
import ../fixtures { open_tour }
import ../rules/examples { crowded, place }
import ../rules/long_pieces { long_tour }
import ../rules/problem { Entry, Problem }
import ../rules/search { solve }
import ../rules/tempo { TempoMap }
import ../rules/tour { Tour }

with test_tabs

fn centimeters(from: Entry, to: Entry) -> Int {
  (across, down) = (F64(to.spot.x - from.spot.x), F64(to.spot.y - from.spot.y))
  (across * across + down * down).sqrt().ceil().to_int() else panic("a platform is small")
}

fn walk_between(from: Entry, to: Entry, problem: Problem) -> Int {
  (centimeters(from, to) * 1_000_000).ceil_div(problem.limits.pace)
}

// Returns the line of the last passage that left other sticks in a hand that this line needs.
fn wrong_sticks(part: [Entry], line: Size) -> Size? {
  var held: List<Size?> = [none, none]
  for i, entry in part[..line] {
    if entry.grip != :right { held[0] = i }
    if entry.grip != :left { held[1] = i }
  }

  if part[line].grip == :right { held[0] = none }
  if part[line].grip == :left { held[1] = none }
  held
    .filter_map(i => i)
    .filter(i => part[i].cue.passage.sticks != part[line].cue.passage.sticks)
    .max_by(i => part[i].cue.end)
}

// Returns the time to spare. If the player walks elsewhere during a free hand's change, that's only
// the most that there could be, and isn't exact.
fn spare_before(part: [Entry], line: Size, problem: Problem) -> (Int, Bool) {
  (start, change) = (part[line].cue.start, problem.limits.change_ms * 1000)
  walk = walk_between(part[line - 1], part[line], problem)
  rest = start - (part[..line].map(entry => entry.cue.end).max() else 0) - walk
  freed = wrong_sticks(part, line) else return (rest, true)
  if rest >= change { return (rest - change, true) }

  var walks = 0
  for i in freed..line { walks += walk_between(part[i], part[i + 1], problem) }
  for_the_hand = start - part[freed].cue.end - walks - change
  (if walk > 0 { min(rest, for_the_hand) } else { for_the_hand }, walks == walk)
}

fn check_directions(printed: Str, part: [Entry], line: Size, problem: Problem) {
  length = centimeters(part[line - 1], part[line])
  meters = "{(F64(length) / 100.0).to_fixed(1)} m"
  change = "Change to {part[line].cue.passage.sticks.label}"
  (doing, margin) = printed.cut_text(" (")
  expect doing == match (wrong_sticks(part, line) is not none, length > 0) {
    (true, true) => "{change}, walk {meters}"
    (true, false) => change
    (false, _) => "Walk {meters}"
  }

  (spare, is_exact) = spare_before(part, line, problem)
  tenths = margin?.strip_suffix(" s to spare)")?.replace(".", "").to_int()
  if is_exact {
    expect spare >= 0 and tenths == spare / 100_000
  } else {
    expect tenths is some(printed_tenths) and 0 <= printed_tenths * 100_000 <= spare
  }
}

// No hall here has more than two of an instrument.
fn playing(entry: Entry, problem: Problem) -> Text {
  passage = entry.cue.passage
  first = problem.hall.placements.find_where(placed => placed.instrument == passage.instrument)
  number = if first == entry.placement { "" } else { " 2" }
  "{passage.instrument}{number} · {passage.sticks.label}, {entry.grip.name} hand"
}

fn read_back(tour: Tour) {
  plan = solve(tour.problem()).plan
  tab = open_tour(tour)
  tab.set_printing(true)
  for player in 0..tour.players.size {
    part = plan.entries.filter_map(entry => entry).filter(entry => entry.player == player)
    printed = tab.texts(css(".printout .player-{player} li > *"))
    var at = 0
    for line, entry in part {
      if line > 0 and (entry.spot != part[line - 1].spot or wrong_sticks(part, line) is not none) {
        check_directions(printed[at], part, line, plan.problem)
        at += 1
      }

      (first, last) = (entry.cue.passage.first_bar, entry.cue.passage.last_bar)
      expect printed[at] == if first == last { "{first}" } else { "{first}–{last}" }
      expect printed[at + 1].starts_with(playing(entry, plan.problem))
      at += 2
    }

    expect part.size > 5 and at == printed.size
    left_out = tab.texts(css(".printout .player-{player} .left-out"))
    expect left_out[0].split(';').list().size == plan.entries.count(entry => entry is none)
  }
}

test "every line of a full-length piece's parts agrees with the plan" {
  set_time_limit(120s)
  var tour = long_tour(each(0..2), 400)
  for name in ["Marimba", "Triangle", "Snare drum"] { tour.hall().set_out(name) }
  for id in 0..180 by 9 { tour.pin(id, id % 3) }
  read_back(tour)
}

test "so does every line of a piece with many changes by a free hand" {
  set_time_limit(120s)
  Problem { cues, hall, limits, .. } = crowded(each(0..4), 120)
  passages = cues.map(cue => cue.passage)
  var tour = Tour("Study", TempoMap.steady(1, 60), passages, ["Ana", "Ben"], limits, [hall])
  tour.hall().placements.push(place("Block", 850))
  read_back(tour)
}
