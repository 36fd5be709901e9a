// Which duplicates are worth trying, and where they might stand.
import ./clock { second }
import ./floor { Spot }
import ./hall { Placement }
import ./plan { Plan }
import ./problem { Cue, Problem }
import ./search { solve }

// Passages this near to an uncovered one may be part of its trouble.
const nearby = 8 * second

// There are many trials, so each gets a shorter search. The full one never does worse.
const trial_budget = 15_000

pub data Candidate { instrument: Text, spots: List<Spot> }

// Each instrument that's played near an impossible moment is tried beside each of the others.
pub fn candidates(plan: Plan) -> List<Candidate> {
  hall = plan.problem.hall
  beside = hall.placements.map(placement => hall.free_spot_near(placement.spot))
  var spots = Map<Text, List<Spot>>()
  for lost in plan.uncovered() {
    involved = instruments_near(plan.problem, plan.problem.cues[lost])
    for instrument in involved.filter(name => hall.has(name)) {
      edit found = spots.get_or_insert(instrument, [])
      for i, placement in hall.placements {
        spot = beside[i] else continue
        if involved.has(placement.instrument) and not found.has(spot) { found.push(spot) }
      }
    }
  }

  spots.map((instrument, found) => Candidate { instrument, spots: found })
}

fn instruments_near(problem: Problem, lost: Cue) -> List<Text> {
  problem.cues
    .filter(cue => cue.start < lost.end + nearby and lost.start < cue.end + nearby)
    .map(cue => cue.passage.instrument)
}

// Returns how many more passages are covered with this instrument added. Anything that's put on the
// platform makes new spots to stand on, so a duplicate has to do better than an empty stand would.
pub fn gain(plan: Plan, duplicate: Placement) -> Int {
  left = uncovered_with(plan.problem, duplicate)
  if left >= plan.uncovered().size { return 0 }
  empty_stand = Placement { instrument: "", spot: duplicate.spot }
  if left < uncovered_with(plan.problem, empty_stand) { plan.uncovered().size - left } else { 0 }
}

fn uncovered_with(take problem: Problem, added: Placement) -> Size {
  problem.hall.placements.push(added)
  solve(problem, budget: trial_budget).plan.uncovered().size
}
