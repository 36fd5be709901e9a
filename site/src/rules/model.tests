// A slow version of the search, written from README.md's rules. It shares no code with the real
// one: the spots are worked out by hand, and so are the hands, the walks and the stick changes.
import random
import ./examples {
  Sketch, busy, cue_on, detours, place, problem_of, sketched, with_random_learners,
}
import ./floor { Spot }
import ./options { options }
import ./plan { Plan }
import ./problem { Cue, Entry, Problem }
import ./readiness { has_time_to_change }
import ./search { solve }

// `placement` is a position in the hall. A passage for both hands has `left` and `right`.
data Choice { cue: Cue, player: Int, placement: Int, spot: Spot, left: Bool, right: Bool }

// For each of the small hall's placements, the spots that have it in reach.
fn spots_for(placement: Int, has_duplicate: Bool) -> List<Spot> {
  (by_drum, by_gong) = (Spot { x: 180, y: 140 }, Spot { x: 775, y: 134 })
  match placement {
    0 => [Spot { x: 100, y: 130 }, by_drum]
    1 => [Spot { x: 260, y: 130 }, by_drum]
    2 if has_duplicate => [Spot { x: 700, y: 130 }, by_gong]
    2 => [Spot { x: 700, y: 130 }]
    else => [Spot { x: 850, y: 130 }, by_gong]
  }
}

fn choices_for(cue: Cue, problem: Problem) -> List<Choice> {
  var found = List<Choice>()
  for placement, placed in problem.hall.placements {
    if placed.instrument != cue.passage.instrument { continue }
    for spot in spots_for(placement, problem.hall.placements.size == 4) {
      for player in 0..problem.players {
        if cue.passage.pin is some(pin) and pin != player { continue }
        both = Choice { cue, player, placement, spot, left: true, right: true }
        if cue.passage.hands == 2 {
          found.push(both)
        } else {
          found.append([Choice { ..both, left: false }, Choice { ..both, right: false }])
        }
      }
    }
  }

  found
}

fn seconds(time: Int) -> F64 { F64(time) / 1_000_000.0 }

// Players walk a meter a second.
fn walk_between(from: Choice, to: Choice) -> F64 {
  F64(to.spot.x - from.spot.x).hypot(F64(to.spot.y - from.spot.y)) / 100.0
}

// `next` begins no sooner than `first`. A change of sticks takes two seconds.
fn can_follow(first: Choice, next: Choice) -> Bool {
  rest = seconds(next.cue.start - first.cue.end)
  if first.player != next.player {
    return rest >= 0.0 or (first.placement != next.placement and first.spot != next.spot)
  }

  same_hand = (first.left and next.left) or (first.right and next.right)
  if rest < 0.0 { return first.spot == next.spot and not same_hand }
  change = if same_hand and first.cue.passage.sticks != next.cue.passage.sticks { 2.0 } else { 0.0 }
  walk_between(first, next) + change <= rest
}

// A hand is free from the end of one line of a part, and needs other sticks for a later one.
data Change { after: Int, before: Int }

fn changes_in(part: [Choice]) -> List<Change> {
  var found = List<Change>()
  for before, next in part {
    for is_left in [true, false] {
      if not (if is_left { next.left } else { next.right }) { continue }
      after = part[..before].find_last_where(last => if is_left { last.left } else { last.right })
        else continue

      if part[after].cue.passage.sticks != next.cue.passage.sticks {
        found.push(Change { after, before })
      }
    }
  }

  found
}

// Acts a part out with no dawdling. Each change is made on the spot of the line that `places` gives
// for it.
fn is_on_time(part: [Choice], changes: [Change], places: [Int]) -> Bool {
  var arrival = 0.0, departure = 0.0
  for line, choice in part {
    if line > 0 and choice.spot != part[line - 1].spot {
      arrival = departure + walk_between(part[line - 1], choice)
    }

    if arrival > seconds(choice.cue.start) { return false }
    departure = max(departure, seconds(choice.cue.end))
    for i, change in changes {
      if places[i] != line { continue }
      done = max(arrival, seconds(part[change.after].cue.end)) + 2.0
      if done > seconds(part[change.before].cue.start) { return false }
      departure = max(departure, done)
    }
  }

  true
}

// Tries every place for each change that hasn't got one.
fn can_place(part: [Choice], changes: [Change], places: [Int]) -> Bool {
  change = changes.get(places.size) else return is_on_time(part, changes, places)
  for line in change.after..=change.before {
    if can_place(part, changes, places + [line]) { return true }
  }

  false
}

fn can_make_changes(part: [Choice]) -> Bool { can_place(part, changes_in(part), []) }

fn as_choice(entry: Entry) -> Choice {
  Entry { cue, player, placement, spot, grip } = entry
  Choice { cue, player, placement, spot, left: grip != :right, right: grip != :left }
}

// Pins uncovered, learned passages uncovered, those given to another player, and all uncovered.
pub type Loss = (Int, Int, Int, Int)

fn with_given(take loss: Loss, cue: Cue, player: Int?, problem: Problem) -> Loss {
  learner = (problem.learned else Map()).get(cue.passage.id).map(lesson => Int(lesson.player))
  if player is none and cue.passage.pin is not none { loss.0 += 1 }
  if player is none and learner is not none { loss.1 += 1 }
  if player is not none and learner is not none and player != learner { loss.2 += 1 }
  if player is none { loss.3 += 1 }
  loss
}

// Tries everything that could still beat `best`.
fn try_all(
  problem: Problem,
  all: [(Cue, List<Choice>)],
  edit chosen: List<Choice>,
  loss: Loss,
  edit best: Loss,
) {
  if loss >= best { return }
  (cue, choices) = all.first() else {
    best = loss
    return
  }

  for choice in choices {
    if not chosen.all(earlier => can_follow(earlier, choice)) { continue }
    chosen.push(choice)
    if can_make_changes(chosen.filter(other => other.player == choice.player)) {
      try_all(
        problem,
        all[1..],
        edit chosen,
        with_given(loss, cue, choice.player, problem),
        edit best,
      )
    }

    chosen.pop()
  }

  try_all(problem, all[1..], edit chosen, with_given(loss, cue, none, problem), edit best)
}

fn least_loss(problem: Problem) -> Loss {
  var chosen = List<Choice>(), best: Loss = (99, 99, 99, 99)
  all = problem.cues.map(cue => (cue, choices_for(cue, problem)))
  try_all(problem, all, edit chosen, (0, 0, 0, 0), edit best)
  best
}

pub fn loss_of(plan: Plan) -> Loss {
  var loss: Loss = (0, 0, 0, 0)
  for i, cue in plan.problem.cues {
    loss = with_given(loss, cue, plan.entries[i].map(entry => Int(entry.player)), plan.problem)
  }

  loss
}

fn compare_with_model(problem: Problem) {
  solution = solve(problem)
  expect loss_of(solution.plan) == least_loss(problem) and solution.is_best
  for player in 0..problem.players {
    expect can_make_changes(solution.plan.part(player).map(as_choice))
  }
}

type Players = Int where 1 <= it <= 4

test "the search loses what the model does, with one to four players" (
  sketches: List<Sketch>,
  has_duplicate: Bool,
  players: Players,
) {
  set_time_limit(120s)
  var problem = sketched(sketches[..min(6, sketches.size)], has_duplicate)
  problem.players = players
  compare_with_model(problem)
}

test "the search is sure of itself when three players share many short passages on two blocks" {
  times = [(0, 1, 1), (0, 1, 1), (1, 2, 1), (8, 10, 1), (8, 10, 2), (9, 10, 2)]
  var problem = problem_of(3, times.map(((from, to, hands)) => cue_on("Block", from, to, hands)))
  problem.hall.placements.push(place("Block", 850))
  compare_with_model(problem)
}

// Generated lists are often short or easy, so these all have more than three players can keep up
// with.
test "the search loses what the model does, when three players are busy" (seed: u8) {
  set_time_limit(120s)
  compare_with_model(busy(seed, 7))
}

test "the search loses what the model does, when short passages leave little time to stop" (
  seed: u8,
) {
  set_time_limit(120s)
  compare_with_model(detours(seed, 1, 8))
  compare_with_model(detours(seed, 2, 7))
}

test "with learned parts, the search loses what the model does, with one to four players" (
  sketches: List<Sketch>,
  has_duplicate: Bool,
  players: Players,
  seed: u8,
) {
  set_time_limit(120s)
  var problem = sketched(sketches[..min(6, sketches.size)], has_duplicate)
  problem.players = players
  compare_with_model(with_random_learners(problem, seed))
}

test "with learned parts, the search loses what the model does, when players are busy" (seed: u8) {
  set_time_limit(120s)
  compare_with_model(with_random_learners(busy(seed, 7), seed))
  compare_with_model(with_random_learners(detours(seed, 2, 7), seed))
}

test "a part has time for its changes just when the model can place them" (seed: u16) {
  var rng = random.new(seed), part = List<Entry>()
  problem = detours(seed, 1, 12)
  for choices in options(problem) {
    next = choices[rng.below(choices.size)]
    if not part.all(entry => can_follow(as_choice(entry), as_choice(next))) { continue }
    part.push(next)
    has_time = has_time_to_change(part, problem.limits)
    expect has_time == can_make_changes(part.map(as_choice))
    if not has_time { part.pop() }
  }
}
