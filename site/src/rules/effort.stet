// Among plans that lose as much, even in time unplayed, the search prefers the calmer. Effort is
// counted in centimeters of walking, and these say how far a player would walk to avoid each other
// nuisance.
import ./clock { second }
import ./floor { distance }
import ./problem { Entry, Problem, Transition }

const stick_change = 100
const hurry = 300
const first_entry = 120

// A transition is tight if there's something to do, and less than a second to spare.
pub fn is_tight(transition: Transition) -> Bool {
  transition.walk + transition.change > 0 and transition.spare() < second
}

pub fn to_play(entry: Entry, previous: Entry?, problem: Problem) -> Int {
  stretch = distance(entry.spot, problem.hall.placements[entry.placement].spot)
  last = previous else return stretch + first_entry
  between = Transition(last, entry, problem.limits)
  var total = stretch + distance(last.spot, entry.spot)
  if between.change > 0 { total += stick_change }
  if is_tight(between) { total += hurry }
  total
}
