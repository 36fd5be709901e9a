// A slow version of the search, written from README.md's rules. It shares no code with the real
// one: the spots are worked out by hand, and so are the hands, the walks and the stick changes.
import ./examples { Sketch, busy, sketched }
import ./floor { Spot }
import ./problem { Cue, Problem }
import ./search { solve }

// `placement` is a position in the hall. A passage for both hands has `left` and `right`.
data Choice { cue: Cue, player: Int, placement: Int, spot: Spot, left: Bool, right: Bool }

// For each of the small hall's placements, the spots that have it in reach.
fn spots_for(placement: Int, has_duplicate: Bool) -> List<Spot> {
  (by_drum, by_gong) = (Spot { x: 180, y: 140 }, Spot { x: 775, y: 134 })
  match placement {
    0 => [Spot { x: 100, y: 130 }, by_drum]
    1 => [Spot { x: 260, y: 130 }, by_drum]
    2 if has_duplicate => [Spot { x: 700, y: 130 }, by_gong]
    2 => [Spot { x: 700, y: 130 }]
    else => [Spot { x: 850, y: 130 }, by_gong]
  }
}

fn choices_for(cue: Cue, problem: Problem) -> List<Choice> {
  var found = List<Choice>()
  for placement, placed in problem.hall.placements {
    if placed.instrument != cue.passage.instrument { continue }
    for spot in spots_for(placement, problem.hall.placements.size == 4) {
      for player in 0..problem.players {
        if cue.passage.pin is some(pin) and pin != player { continue }
        both = Choice { cue, player, placement, spot, left: true, right: true }
        if cue.passage.hands == 2 {
          found.push(both)
        } else {
          found.append([Choice { ..both, left: false }, Choice { ..both, right: false }])
        }
      }
    }
  }

  found
}

// `next` begins no sooner than `first`. Players walk a meter a second, and change in two seconds.
fn can_follow(first: Choice, next: Choice) -> Bool {
  rest = F64(next.cue.start - first.cue.end) / 1_000_000.0
  if first.player != next.player {
    return rest >= 0.0 or (first.placement != next.placement and first.spot != next.spot)
  }

  same_hand = (first.left and next.left) or (first.right and next.right)
  if rest < 0.0 { return first.spot == next.spot and not same_hand }
  walk = F64(next.spot.x - first.spot.x).hypot(F64(next.spot.y - first.spot.y)) / 100.0
  change = if same_hand and first.cue.passage.sticks != next.cue.passage.sticks { 2.0 } else { 0.0 }
  walk + change <= rest
}

// The pins that are lost, and then the other passages.
type Loss = (Int, Int)

fn with_lost(loss: Loss, cue: Cue) -> Loss {
  if cue.passage.pin is none { (loss.0, loss.1 + 1) } else { (loss.0 + 1, loss.1) }
}

// Tries everything that could still beat `best`.
fn try_all(all: [(Cue, List<Choice>)], edit chosen: List<Choice>, loss: Loss, edit best: Loss) {
  if loss >= best { return }
  (cue, choices) = all.first() else {
    best = loss
    return
  }

  for choice in choices {
    if not chosen.all(earlier => can_follow(earlier, choice)) { continue }
    chosen.push(choice)
    try_all(all[1..], edit chosen, loss, edit best)
    chosen.pop()
  }

  try_all(all[1..], edit chosen, with_lost(loss, cue), edit best)
}

fn least_loss(problem: Problem) -> Loss {
  var chosen = List<Choice>(), best: Loss = (99, 99)
  try_all(problem.cues.map(cue => (cue, choices_for(cue, problem))), edit chosen, (0, 0), edit best)
  best
}

fn compare_with_model(problem: Problem) {
  solution = solve(problem)
  var loss: Loss = (0, 0)
  for cue in solution.plan.uncovered_cues() { loss = with_lost(loss, cue) }
  expect loss == least_loss(problem) and solution.is_best
}

type Players = Int where 1 <= it <= 4

test "the search loses what the model does, with one to four players" (
  sketches: List<Sketch>,
  has_duplicate: Bool,
  players: Players,
) {
  set_time_limit(120s)
  var problem = sketched(sketches[..min(6, sketches.size)], has_duplicate)
  problem.players = players
  compare_with_model(problem)
}

// Generated lists are often short or easy, so these all have more than three players can keep up
// with.
test "the search loses what the model does, when three players are busy" (seed: u8) {
  set_time_limit(120s)
  compare_with_model(busy(seed, 7))
}
