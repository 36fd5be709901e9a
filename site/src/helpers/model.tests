// A slow version of the search, written from README.md's rules. It shares no code with the real
// one: the spots are worked out by hand, and so are the hands, the walks and the stick changes.
// rules/against_model.tests compares the two.
import ../rules/floor { Spot }
import ../rules/plan { Plan }
import ../rules/problem { Cue, Entry, Problem }
import ../rules/sharing { Solution, solve }

// `placement` is a position in the hall. A passage for both hands has `left` and `right`.
pub data Choice { cue: Cue, player: Int, placement: Int, spot: Spot, left: Bool, right: Bool }

// For each of the small hall's placements, the spots that have it in reach.
fn spots_for(placement: Int, has_duplicate: Bool) -> List<Spot> {
  (by_drum, by_gong) = (Spot { x: 180, y: 140 }, Spot { x: 775, y: 134 })
  match placement {
    0 => [Spot { x: 100, y: 130 }, by_drum]
    1 => [Spot { x: 260, y: 130 }, by_drum]
    2 if has_duplicate => [Spot { x: 700, y: 130 }, by_gong]
    2 => [Spot { x: 700, y: 130 }]
    else => [Spot { x: 850, y: 130 }, by_gong]
  }
}

fn choices_for(cue: Cue, problem: Problem) -> List<Choice> {
  var found = List<Choice>()
  for placement, placed in problem.hall.placements {
    if placed.instrument != cue.passage.instrument { continue }
    for spot in spots_for(placement, problem.hall.placements.size == 4) {
      for player in 0..problem.players {
        if cue.passage.pin is some(pin) and pin != player { continue }
        both = Choice { cue, player, placement, spot, left: true, right: true }
        if cue.passage.hands == 2 {
          found.push(both)
        } else {
          found.append([Choice { ..both, left: false }, Choice { ..both, right: false }])
        }
      }
    }
  }

  found
}

fn seconds(time: Int) -> F64 { F64(time) / 1_000_000.0 }

// Players walk a meter a second.
fn walk_between(from: Choice, to: Choice) -> F64 {
  F64(to.spot.x - from.spot.x).hypot(F64(to.spot.y - from.spot.y)) / 100.0
}

// `next` begins no sooner than `first`. A change of sticks takes two seconds.
pub fn can_follow(first: Choice, next: Choice) -> Bool {
  rest = seconds(next.cue.start - first.cue.end)
  if first.player != next.player {
    return rest >= 0.0 or (first.placement != next.placement and first.spot != next.spot)
  }

  same_hand = (first.left and next.left) or (first.right and next.right)
  if rest < 0.0 { return first.spot == next.spot and not same_hand }
  change = if same_hand and first.cue.passage.sticks != next.cue.passage.sticks { 2.0 } else { 0.0 }
  walk_between(first, next) + change <= rest
}

// A hand is free from the end of one line of a part, and needs other sticks for a later one.
data Change { after: Int, before: Int }

fn changes_in(part: [Choice]) -> List<Change> {
  var found = List<Change>()
  for before, next in part {
    for is_left in [true, false] {
      if not (if is_left { next.left } else { next.right }) { continue }
      after = part[..before].find_last_where(last => if is_left { last.left } else { last.right })
        else continue

      if part[after].cue.passage.sticks != next.cue.passage.sticks {
        found.push(Change { after, before })
      }
    }
  }

  found
}

// Acts a part out with no dawdling. Each change is made on the spot of the line that `places` gives
// for it.
fn is_on_time(part: [Choice], changes: [Change], places: [Int]) -> Bool {
  var arrival = 0.0, departure = 0.0
  for line, choice in part {
    if line > 0 and choice.spot != part[line - 1].spot {
      arrival = departure + walk_between(part[line - 1], choice)
    }

    if arrival > seconds(choice.cue.start) { return false }
    departure = max(departure, seconds(choice.cue.end))
    for i, change in changes {
      if places[i] != line { continue }
      done = max(arrival, seconds(part[change.after].cue.end)) + 2.0
      if done > seconds(part[change.before].cue.start) { return false }
      departure = max(departure, done)
    }
  }

  true
}

// Tries every place for each change that hasn't got one.
fn can_place(part: [Choice], changes: [Change], places: [Int]) -> Bool {
  change = changes.get(places.size) else return is_on_time(part, changes, places)
  for line in change.after..=change.before {
    if can_place(part, changes, places + [line]) { return true }
  }

  false
}

pub fn can_make_changes(part: [Choice]) -> Bool { can_place(part, changes_in(part), []) }

pub fn as_choice(entry: Entry) -> Choice {
  Entry { cue, player, placement, spot, grip } = entry
  Choice { cue, player, placement, spot, left: grip != :right, right: grip != :left }
}

// Pins uncovered, learned passages uncovered, those given to another player, all uncovered, and the
// time that's unplayed.
pub type Loss = (Int, Int, Int, Int, Int)

const impossible: Loss = (99, 99, 99, 99, 0)

// For each half that a split has made, the id of the passage as it was entered.
pub type Origins = Map<Int, Int>

// One cue, and the ways that a sharing may treat it. `whole` is the same for halves of one passage.
data Task { cue: Cue, whole: Int, learner: Int?, choices: List<Choice>, may_be_left: Bool = true }

fn tasks_for(problem: Problem, origins: Origins) -> List<Task> {
  problem.cues.map(cue => {
    id = cue.passage.id
    learner = (problem.learned else Map()).get(id).map(lesson => Int(lesson.player))
    Task { cue, whole: origins.get(id) else id, learner, choices: choices_for(cue, problem) }
  })
}

// `given` has the players of the first few tasks. A passage is lost if any of it is, and one that's
// lost isn't counted as moved too.
fn loss_when(given: [Int?], tasks: [Task]) -> Loss {
  var pins = Set<Int>(), dropped = Set<Int>(), moved = Set<Int>(), uncovered = Set<Int>()
  var unplayed = 0
  for i, player in given {
    Task { cue, whole, learner, .. } = tasks[i]
    if player is none and cue.passage.pin is not none { pins.add(whole) }
    if player is none and learner is not none { dropped.add(whole) }
    if player is not none and learner is not none and player != learner { moved.add(whole) }
    if player is none { uncovered.add(whole) }
    if player is none { unplayed += cue.end - cue.start }
  }

  for whole in dropped { moved.swap_remove(whole) }
  (pins.size, dropped.size, moved.size, uncovered.size, unplayed)
}

// Tries everything that could still beat `best`.
fn try_all(tasks: [Task], edit given: List<Int?>, edit chosen: List<Choice>, edit best: Loss) {
  loss = loss_when(given, tasks)
  if loss >= best { return }
  next = tasks.get(given.size) else {
    best = loss
    return
  }

  for choice in next.choices {
    if not chosen.all(earlier => can_follow(earlier, choice)) { continue }
    chosen.push(choice)
    given.push(choice.player)
    if can_make_changes(chosen.filter(other => other.player == choice.player)) {
      try_all(tasks, edit given, edit chosen, edit best)
    }

    given.pop()
    chosen.pop()
  }

  if not next.may_be_left { return }
  given.push(none)
  try_all(tasks, edit given, edit chosen, edit best)
  given.pop()
}

fn least_loss(tasks: [Task]) -> Loss {
  var given = List<Int?>(), chosen = List<Choice>(), best = impossible
  try_all(tasks, edit given, edit chosen, edit best)
  best
}

fn players_in(plan: Plan) -> List<Int?> {
  plan.entries.map(held => held.map(entry => Int(entry.player)))
}

pub fn loss_of(plan: Plan, origins: Origins = Map()) -> Loss {
  loss_when(players_in(plan), tasks_for(plan.problem, origins))
}

// Whatever the solution is certain of is as it is in the best one.
fn expect_best_where_certain(solution: Solution, best: Loss, origins: Origins) {
  (pins, dropped, moved, uncovered, unplayed) = loss_of(solution.plan, origins)
  match solution.certainty {
    :complete => expect (pins, dropped, moved, uncovered, unplayed) == best
    :time_in_doubt => expect (pins, dropped, moved, uncovered, best.4) == best
    :cut_short => {}
  }
}

// A problem that's too large for the model is still scored by it, and a search with the usual
// budget stands in for the best.
pub fn compare_hurried_with_longer(problem: Problem, origins: Origins = Map()) {
  longer = loss_of(solve(problem).plan, origins)
  for budget in [0, 15_000] {
    expect_best_where_certain(solve(problem, budget: budget), longer, origins)
  }
}

pub fn compare_with_model(problem: Problem) {
  solution = solve(problem)
  expect loss_of(solution.plan) == least_loss(tasks_for(problem, Map()))
  expect solution.certainty == :complete
  for player in 0..problem.players {
    expect can_make_changes(solution.plan.part(player).map(as_choice))
  }
}

// Pinned cues come first, and then learned ones.
fn Task.rank(self) -> Int {
  if @cue.passage.pin is not none { 0 } else if @learner is not none { 1 } else { 2 }
}

// If this player has the cue, it has to be played, and if they learned it, by them.
fn Task.served_as_well(take self, player: Int?) -> Task {
  if player is none { return self }
  if player == @learner { @choices.retain(choice => choice.player == player) }
  Task { ..self, may_be_left: false }
}

// The usual budget can run out on eight busy cues, and then the answer needn't be the model's.
pub fn compare_halves_with_model(problem: Problem, origins: Origins) {
  solution = solve(problem, budget: 4_000_000)
  (tasks, given) = (tasks_for(problem, origins), players_in(solution.plan))
  (loss, least) = (loss_when(given, tasks), least_loss(tasks))
  ranks = tasks.map(one => if origins.has(one.cue.passage.id) { one.rank() } else { 2 })

  match solution.certainty {
    :complete => expect loss == least or loss.4 == 0
    :time_in_doubt => expect ranks.any(rank => rank < 2) and loss.4 > 0
    :cut_short => panic("the budget is enough for these")
  }

  // A pinned or a learned half can only cost passages that come after it.
  expect loss.0 == least.0
  if not ranks.has(0) { expect (loss.1, loss.2) == (least.1, least.2) }
  with_those_halves = List.filled_by(tasks.size, i => {
    if ranks[i] < 2 { tasks[i].served_as_well(given[i]) } else { tasks[i] }
  })

  expect loss == least_loss(with_those_halves)

  // No cue is uncovered that could be fitted in beside all that come before it, or with it.
  for lost in solution.plan.uncovered() {
    with_it = List.filled_by(tasks.size, i => {
      if i == lost { return Task { ..tasks[i], may_be_left: false } }
      if given[i] is not none and tasks[i].rank() <= tasks[lost].rank() {
        tasks[i].served_as_well(given[i])
      } else {
        Task { ..tasks[i], choices: [] }
      }
    })

    expect least_loss(with_it) == impossible
  }
}
