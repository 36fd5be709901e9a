// Reads whole running parts back from the page, and checks each line against the plan. What should
// be printed is worked out here, without the routes or the page's own wording.
import test_tabs { css }
import ../helpers/browsing { open_tour }
import ../helpers/edits { split_at_random }
import ../helpers/long_tours { long_tour }
import ../helpers/problems { as_tour, crowded, detours, place }
import ../rules/clock { Clock }
import ../rules/problem { Entry, Grip, Problem }
import ../rules/sharing { solve }
import ../rules/tour { Tour }

with test_tabs

fn centimeters(from: Entry, to: Entry) -> Int {
  (across, down) = (F64(to.spot.x - from.spot.x), F64(to.spot.y - from.spot.y))
  (across * across + down * down).sqrt().ceil().to_int() else panic("a platform is small")
}

fn walk_between(from: Entry, to: Entry, problem: Problem) -> Int {
  (centimeters(from, to) * 1_000_000).ceil_div(problem.limits.pace)
}

// Returns the line of the last passage that left other sticks in a hand that this line needs.
fn wrong_sticks(part: [Entry], line: Size) -> Size? {
  var held: List<Size?> = [none, none]
  for i, entry in part[..line] {
    if entry.grip != :right { held[0] = i }
    if entry.grip != :left { held[1] = i }
  }

  if part[line].grip == :right { held[0] = none }
  if part[line].grip == :left { held[1] = none }
  held
    .filter_map(i => i)
    .filter(i => part[i].cue.passage.sticks != part[line].cue.passage.sticks)
    .max_by(i => part[i].cue.end)
}

fn walks_between(part: [Entry], from: Size, to: Size, problem: Problem) -> Int {
  var total = 0
  for i in from..to { total += walk_between(part[i], part[i + 1], problem) }
  total
}

// The time between this line and all those before it, less the walk.
fn rest_before(part: [Entry], line: Size, problem: Problem) -> Int {
  rested = part[..line].map(entry => entry.cue.end).max() else 0
  part[line].cue.start - rested - walk_between(part[line - 1], part[line], problem)
}

// A change can be printed just before its line only if it fits in the rest there.
fn must_change_early(part: [Entry], line: Size, problem: Problem) -> Bool {
  wrong_sticks(part, line) is not none
    and rest_before(part, line, problem) < problem.limits.change_ms * 1000
}

// Returns a free hand's time to spare. If the player walks elsewhere meanwhile, that's only the
// most that there could be, and isn't exact.
fn spare_for_hand(part: [Entry], line: Size, problem: Problem) -> (Int, Bool) {
  freed = wrong_sticks(part, line) else panic("the hand has to change")
  walks = walks_between(part, freed, line, problem)
  spare = part[line].cue.start - part[freed].cue.end - walks - problem.limits.change_ms * 1000
  (spare, walks == walk_between(part[line - 1], part[line], problem))
}

fn check_margin(margin: Str?, spare: Int, is_exact: Bool) {
  tenths = margin?.strip_suffix(" s to spare)")?.replace(".", "").to_int()
  if is_exact {
    expect spare >= 0 and tenths == spare / 100_000
  } else {
    expect tenths is some(printed_tenths) and 0 <= printed_tenths * 100_000 <= spare
  }
}

fn changes_in_rest(part: [Entry], line: Size, problem: Problem) -> Bool {
  wrong_sticks(part, line) is not none and not must_change_early(part, line, problem)
}

fn check_directions(printed: Str, part: [Entry], line: Size, problem: Problem) {
  length = centimeters(part[line - 1], part[line])
  meters = "{(F64(length) / 100.0).to_fixed(1)} m"
  change = "Change to {part[line].cue.passage.sticks.label}"
  has_change = changes_in_rest(part, line, problem)
  (doing, margin) = printed.cut_text(" (")
  expect doing == match (has_change, length > 0) {
    (true, true) => "{change}, walk {meters}"
    (true, false) => change
    (false, _) => "Walk {meters}"
  }

  rest = rest_before(part, line, problem)
  if must_change_early(part, line, problem) {
    (spare, is_exact) = spare_for_hand(part, line, problem)
    check_margin(margin, min(rest, spare), is_exact)
  } else {
    check_margin(
      margin,
      if has_change { rest - problem.limits.change_ms * 1000 } else { rest },
      true,
    )
  }
}

// A free hand's change, as it's printed before `line`, and after the walk to that if `has_walked`.
data EarlyChange { text: Text, line: Size, has_walked: Bool }

// Checks that it can be made where and when it says, and returns the line that it's for.
fn EarlyChange.check_in(self, part: [Entry], problem: Problem, clock: Clock) -> Size {
  (doing, margin) = @text.cut_text(" (")
  ["From", "bar", bar, "beat", beat, "change", "the", side, ..] =
    doing.replace(",", "").words().list() else panic("it should say when, and which hand")

  other_hand = if side == "left" { Grip.right } else { Grip.left }
  needed =
    @line + (part[@line..].find_where(entry => entry.grip != other_hand) else panic("unused"))
  freed = wrong_sticks(part, needed) else panic("the change is needless")
  expect doing.ends_with(" hand to {part[needed].cue.passage.sticks.label}")
  expect freed < @line and part[freed].grip != other_hand

  measure = clock.measure(bar.to_int() else panic("a bar"))
  number = beat.to_int() else panic("a beat")
  walks = walks_between(part, if @has_walked { @line } else { @line - 1 }, needed, problem)
  expect part[freed].cue.end < measure.end_of(number)
  expect measure.start_of(number) + problem.limits.change_ms * 1000 + walks
    <= part[needed].cue.start

  (spare, is_exact) = spare_for_hand(part, needed, problem)
  check_margin(margin, spare, is_exact)
  needed
}

// No hall here has more than two of an instrument.
fn playing(entry: Entry, problem: Problem) -> Text {
  passage = entry.cue.passage
  first = problem.hall.placements.find_where(placed => placed.instrument == passage.instrument)
  number = if first == entry.placement { "" } else { " 2" }
  "{passage.instrument}{number} · {passage.sticks.label}, {entry.grip.name} hand"
}

fn read_back(tour: Tour) {
  plan = solve(tour.problem()).plan
  tab = open_tour(tour)
  tab.set_printing(true)
  for player in 0..tour.players.size {
    part = plan.entries.filter_map(entry => entry).filter(entry => entry.player == player)
    printed = tab.texts(css(".printout .player-{player} li > *"))
    var at = 0, early = List<EarlyChange>()
    for line, entry in part {
      var is_due = line > 0
        and (entry.spot != part[line - 1].spot or changes_in_rest(part, line, plan.problem))

      while is_due or printed[at].starts_with("From") {
        if printed[at].starts_with("From") {
          early.push(EarlyChange { text: printed[at], line, has_walked: not is_due })
        } else {
          check_directions(printed[at], part, line, plan.problem)
          is_due = false
        }

        at += 1
      }

      (first, last) = (entry.cue.passage.first_bar, entry.cue.passage.last_bar)
      expect printed[at] == if first == last { "{first}" } else { "{first}–{last}" }
      expect printed[at + 1].starts_with(playing(entry, plan.problem))
      at += 2
    }

    expect part.size > 5 and at == printed.size
    lines = List.filled_by(part.size, line => line)
    expect early.map(change => change.check_in(part, plan.problem, tour.clock())).sorted()
      == lines.filter(line => must_change_early(part, line, plan.problem))

    left_out = tab.texts(css(".printout .player-{player} .left-out"))
    expect left_out[0].split(';').list().size == plan.entries.count(entry => entry is none)
  }
}

test "every line of a full-length piece's parts agrees with the plan" {
  set_time_limit(120s)
  var tour = long_tour(each(0..2), 400)
  for name in ["Marimba", "Triangle", "Snare drum"] { tour.hall().set_out(name) }
  for id in 0..180 by 9 { tour.pin(id, id % 3) }
  read_back(tour)
}

test "so does every line of a piece with many changes by a free hand" {
  set_time_limit(120s)
  seed = each(0..4)
  var tour = as_tour(each(crowded(seed, 120), detours(seed, 2, 120)))
  tour.hall().placements.push(place("Block", 850))
  read_back(tour)
}

test "and of a piece where many passages have been split" {
  set_time_limit(120s)
  seed = each(0..2)
  read_back(split_at_random(each(as_tour(crowded(seed, 80)), long_tour(seed, 200)), seed))
}
