// What a plan does to the learned parts, and what a duplicate gains, counted from README.md's rules
// and not by the code that the page uses.
import ../rules/floor { Spot }
import ../rules/hall { Placement }
import ../rules/plan { Plan }
import ../rules/sharing { solve }
import ../rules/tour { Tour }

// Counts the tour's learned passages that the plan drops, and then those that it moves.
pub fn upset_by(plan: Plan, tour: Tour) -> (Int, Int) {
  var dropped = 0, moved = 0
  for i, cue in plan.problem.cues {
    lesson = (tour.learned else panic("there's a record")).get(cue.passage.id) else continue
    player = plan.entries[i]?.player
    if player is none { dropped += 1 } else if player != lesson.player { moved += 1 }
  }

  (dropped, moved)
}

pub fn upset(tour: Tour) -> (Int, Int) { upset_by(solve(tour.problem()).plan, tour) }

// Sets the instrument out as the stage manager would. Returns how many more pins are kept and how
// many more passages are covered, and whether anybody plays it.
fn really_gained(plan: Plan, instrument: Str, spot: Spot) -> ((Int, Int), Bool) {
  var problem = copy plan.problem
  problem.hall.placements.push(Placement { instrument, spot })
  before = plan.entries.filter_map(entry => entry)
  after = solve(problem).plan.entries.filter_map(entry => entry)
  pins = after.count(entry => entry.cue.passage.pin is not none)
    - before.count(entry => entry.cue.passage.pin is not none)

  is_played = after.any(entry => entry.placement == problem.hall.placements.size - 1)
  ((pins, after.size - before.size), is_played)
}

// Returns the two figures, if the duplicate helps by README.md's rule.
pub fn helps_by(plan: Plan, instrument: Str, spot: Spot) -> (Int, Int)? {
  (gained, is_played) = really_gained(plan, instrument, spot)
  if not is_played or gained <= (0, 0) { return none }
  if gained > really_gained(plan, "Empty stand", spot).0 { gained } else { none }
}
