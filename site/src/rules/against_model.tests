// Compares the search with the slow model, on problems that are small enough to try everything.
import random
import ../helpers/model {
  Origins, as_choice, can_follow, can_make_changes, compare_halves_with_model, compare_with_model,
}
import ../helpers/problems {
  Sketch, as_tour, busy, crowded, cue_on, detours, place, problem_of, sketched,
  with_random_learners,
}
import ./options { options }
import ./problem { Entry, Problem }
import ./readiness { has_time_to_change }
import ./score { Passage }

type Players = Int where 1 <= it <= 4

test "the search loses what the model does, with one to four players" (
  sketches: List<Sketch>,
  has_duplicate: Bool,
  players: Players,
) {
  set_time_limit(120s)
  var problem = sketched(sketches[..min(6, sketches.size)], has_duplicate)
  problem.players = players
  compare_with_model(problem)
}

test "the search is sure of itself when three players share many short passages on two blocks" {
  times = [(0, 1, 1), (0, 1, 1), (1, 2, 1), (8, 10, 1), (8, 10, 2), (9, 10, 2)]
  var problem = problem_of(3, times.map(((from, to, hands)) => cue_on("Block", from, to, hands)))
  problem.hall.placements.push(place("Block", 850))
  compare_with_model(problem)
}

// Generated lists are often short or easy, so these all have more than three players can keep up
// with.
test "the search loses what the model does, when three players are busy" (seed: u8) {
  set_time_limit(120s)
  compare_with_model(busy(seed, 7))
}

test "the search loses what the model does, when short passages leave little time to stop" (
  seed: u8,
) {
  set_time_limit(120s)
  compare_with_model(detours(seed, 1, 8))
  compare_with_model(detours(seed, 2, 7))
}

test "with learned parts, the search loses what the model does, with one to four players" (
  sketches: List<Sketch>,
  has_duplicate: Bool,
  players: Players,
  seed: u8,
) {
  set_time_limit(120s)
  var problem = sketched(sketches[..min(6, sketches.size)], has_duplicate)
  problem.players = players
  compare_with_model(with_random_learners(problem, seed))
}

test "with learned parts, the search loses what the model does, when players are busy" (seed: u8) {
  set_time_limit(120s)
  compare_with_model(with_random_learners(busy(seed, 7), seed))
  compare_with_model(with_random_learners(detours(seed, 2, 7), seed))
}

// Ends each cue up to 9 microseconds early, which is too little to make anything else playable.
fn with_ragged_ends(take problem: Problem, seed: Int) -> Problem {
  var rng = random.new(seed)
  for edit cue in problem.cues { cue.end -= rng.below(10) }
  problem
}

test "the least difference in time outweighs any walk, with or without learned parts" (seed: u8) {
  set_time_limit(120s)
  for whole in [busy(seed, 6), crowded(seed, 7), detours(seed, 1, 8)] {
    problem = with_ragged_ends(whole, seed)
    compare_with_model(problem)
    compare_with_model(with_random_learners(problem, seed))
  }
}

test "a part has time for its changes just when the model can place them" (seed: u16) {
  var rng = random.new(seed), part = List<Entry>()
  problem = detours(seed, 1, 12)
  for choices in options(problem) {
    next = choices[rng.below(choices.size)]
    if not part.all(entry => can_follow(as_choice(entry), as_choice(next))) { continue }
    part.push(next)
    has_time = has_time_to_change(part, problem.limits)
    expect has_time == can_make_changes(part.map(as_choice))
    if not has_time { part.pop() }
  }
}

// Splits up to three times. Now and then a half is then given its own pin, or none.
fn with_splits(problem: Problem, seed: Int) -> (Problem, Origins) {
  var rng = random.new(seed), origins = Origins(), tour = as_tour(problem)
  for _ in 0..3 {
    position = rng.below(tour.passages.size)
    Passage { id, first_bar, last_bar, .. } = copy tour.passages[position]
    if first_bar == last_bar { continue }
    (half, whole) = (tour.unused_id(), origins.get(id) else id)
    tour.split_passage(position, first_bar + 1 + rng.below(last_bar - first_bar))
    (origins[id], origins[half]) = (whole, whole)
    if rng.below(6) == 0 {
      tour.pin(half, if rng.below(2) == 0 { some(0) } else { none })
    }
  }

  (tour.problem(), origins)
}

test "all that was split from a passage counts as one, and each half is played if it can be" (
  seed: u16,
) {
  set_time_limit(120s)
  for whole in [busy(seed, 5), crowded(seed, 5), pinned_at_random(busy(seed, 5), seed)] {
    (problem, origins) = with_splits(whole, seed)
    compare_halves_with_model(problem, origins)
    compare_halves_with_model(with_random_learners(problem, seed), origins)
  }
}

// The learned parts can only be played if a pinned half isn't, which costs no more whole pins.
test "a pinned half comes before the learned parts, though sharing afresh loses other pins" {
  (problem, origins) = with_splits(pinned_at_random(busy(10241, 5), 10241), 10241)
  compare_halves_with_model(with_random_learners(problem, 10241), origins)
}

// The pinned block's halves are played, and a longer pin could be instead, for as many passages.
test "a sharing isn't called the best if one that does worse by a half ties with it in less time" {
  (problem, origins) = with_splits(pinned_at_random(busy(6642, 5), 6642), 6642)
  compare_halves_with_model(problem, origins)
}

// One player has half of the cues pinned to them, so that many pins clash.
fn pinned_at_random(take problem: Problem, seed: Int) -> Problem {
  var rng = random.new(seed)
  problem.players = 1
  for edit cue in problem.cues {
    cue.passage.pin = if rng.below(2) == 0 { some(0) } else { none }
  }

  problem
}
