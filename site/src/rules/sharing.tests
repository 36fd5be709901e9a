import ../helpers/problems { Sketch, cue_on, place, problem_of, sketched }
import ./problem { Cue, clash }

fn players_of(problem: Problem) -> List<Size?> {
  solve(problem).plan.entries.map(entry => entry?.player)
}

test "a player takes up a spot between two neighbors before the second comes in" {
  plan =
    solve(problem_of(1, [cue_on("Drum", 0, 30, hands: 1), cue_on("Block", 20, 22, hands: 1)])).plan
  expect plan.part(0).map(entry => Int(entry.spot.x)) == [180, 180]
}

test "one long passage gives way to two short ones, but not to one" {
  (long, short) = (cue_on("Drum", 0, 30), cue_on("Gong", 2, 4))
  expect players_of(problem_of(1, [long, short, cue_on("Gong", 8, 9)])) == [none, some(0), some(0)]
  expect players_of(problem_of(1, [long, short])) == [some(0), none]
}

test "a pin outweighs any number of other passages" {
  problem =
    problem_of(1, [cue_on("Drum", 0, 30, pin: 0), cue_on("Gong", 2, 4), cue_on("Gong", 8, 9)])
  expect players_of(problem) == [some(0), none, none]
}

test "players stay by their instruments when nothing makes them move" {
  cues: List<Cue> = [
    cue_on("Drum", 0, 2), cue_on("Gong", 20, 22), cue_on("Gong", 40, 42), cue_on("Drum", 60, 62),
  ]
  expect players_of(problem_of(2, cues)) == [some(0), some(1), some(1), some(0)]
}

test "of two passages that are just as long, the one with less walking is played" {
  (near, far) = (cue_on("Drum", 20, 24), cue_on("Gong", 20, 24))
  plan = solve(problem_of(1, [cue_on("Drum", 0, 2)] + each([near, far], [far, near]))).plan
  expect plan.uncovered_cues().map(cue => cue.passage.instrument) == ["Gong"]
}

test "a duplicate saves a walk that there's no time for" {
  var problem = problem_of(1, [cue_on("Gong", 0, 4), cue_on("Drum", 6, 8)])
  expect solve(problem).plan.uncovered() == [1]
  problem.hall.placements.push(place("Drum", 850))
  expect solve(problem).plan.part(0).map(entry => entry.placement) == [2, 3]
}

test "a search that was cut short doesn't call its answer the best" {
  var problem = problem_of(5, List.filled(6, cue_on("Gong", 0, 4)))
  problem.hall.placements = List.filled_by(6, i => place("Gong", 100 + 300 * i))
  hurried = solve(problem, budget: 0)
  expect hurried.plan.uncovered().size == 1 and hurried.certainty == :cut_short
}

expect solve(problem_of(3, [])).certainty == :complete

// Tries every choice for every cue. Returns the fewest pins lost, and then the fewest others.
fn fewest_lost(
  problem: Problem,
  all: [List<Entry>],
  cue: Size,
  edit chosen: List<Entry>,
) -> (Int, Int) {
  if cue == all.size { return (0, 0) }
  (pins, others) = fewest_lost(problem, all, cue + 1, edit chosen)
  var best = if problem.cues[cue].passage.pin is none {
    (pins, others + 1)
  } else {
    (pins + 1, others)
  }

  for entry in all[cue] {
    if best == (0, 0) { break }
    if chosen.any(other => clash(entry, other, problem.limits) is not none) { continue }
    chosen.push(entry)
    lost = fewest_lost(problem, all, cue + 1, edit chosen)
    if lost < best { best = lost }
    chosen.pop()
  }

  best
}

test "the search loses no more than trying everything does" (
  sketches: List<Sketch>,
  has_duplicate: Bool,
) {
  set_time_limit(120s)
  problem = sketched(sketches[..min(7, sketches.size)], has_duplicate)
  solution = solve(problem)
  lost = solution.plan.uncovered()
  pins = lost.count(cue => problem.cues[cue].passage.pin is not none)
  var chosen = List<Entry>()
  expect (Int(pins), lost.size - pins) == fewest_lost(problem, options(problem), 0, edit chosen)
  expect solution.certainty == :complete
}
