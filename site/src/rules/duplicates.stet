// Which duplicates are worth trying, and where they might stand.
import ./changes { changes_in }
import ./clock { second }
import ./floor { Spot }
import ./hall { Placement }
import ./obstacles { walks_in_the_way }
import ./options { options }
import ./plan { Plan }
import ./problem { Cue, Problem }
import ./sharing { solve }

// Passages this near to an uncovered one may be part of its trouble.
const nearby = 8 * second

pub data Candidate { instrument: Text, spots: List<Spot> }

// Each instrument that's played near an impossible moment is tried beside each of the others. So
// is the one at each end of a walk that's in the way, however long before or after it's played.
pub fn candidates(plan: Plan) -> List<Candidate> {
  hall = plan.problem.hall
  beside = hall.placements.map(placement => hall.free_spot_near(placement.spot))
  var spots = Map<Text, List<Spot>>()
  for lost in plan.uncovered() {
    involved = instruments_near(plan.problem, plan.problem.cues[lost])
    for instrument in involved.filter(name => hall.has(name)) {
      edit found = spots.get_or_insert(instrument, [])
      for i, placement in hall.placements {
        spot = beside[i] else continue
        if involved.has(placement.instrument) and not found.has(spot) { found.push(spot) }
      }
    }
  }

  ways = options(plan.problem)
  for lost in plan.uncovered() {
    for (from, to) in walks_in_the_way(plan, ways[lost]) {
      for (moved, neighbor) in [(from, to), (to, from)] {
        edit found = spots.get_or_insert(hall.placements[moved].instrument, [])
        if beside[neighbor] is some(spot) and not found.has(spot) { found.push(spot) }
      }
    }
  }

  spots.map((instrument, found) => Candidate { instrument, spots: found })
}

fn instruments_near(problem: Problem, lost: Cue) -> List<Text> {
  problem.cues
    .filter(cue => cue.start < lost.end + nearby and lost.start < cue.end + nearby)
    .map(cue => cue.passage.instrument)
}

// How many more pins one plan keeps than another, and how many more passages it covers in all.
// Gains are compared by their pins first, so one that saves a pin may cost passages.
pub data Gain { pins: Int, passages: Int }
pub Gain is Ordered

const no_gain = Gain { pins: 0, passages: 0 }

fn Gain.between(before: Plan, after: Plan) -> Gain {
  Gain {
    pins: before.lost_pins().size - after.lost_pins().size,
    passages: before.uncovered().size - after.uncovered().size,
  }
}

// `changes` is how many the plan has with the duplicate, which only decides between equal gains.
pub data Benefit { gain: Gain, changes: Size }

fn Benefit.beats(self, other: Benefit) -> Bool {
  @gain > other.gain or (@gain == other.gain and @changes < other.changes)
}

// Returns what's gained with this instrument added, if that beats `to_beat`. Anything that's put on
// the platform makes new spots to stand on, so a duplicate also has to do better than an empty
// stand would. And it has to be played, since it may just have steered a search that's cut short to
// a luckier plan.
pub fn benefit_of(plan: Plan, duplicate: Placement, to_beat: Benefit? = none) -> Benefit? {
  spec added = solve(with_added(plan.problem, duplicate)).plan
  spec stand = solve(with_added(plan.problem, Placement { ..duplicate, instrument: "" })).plan
  spec pins = uncovered_pins(plan) - uncovered_pins(added)
  spec passages = plan.uncovered().size - added.uncovered().size
  spec changes = changes_in(added).size

  // The figures are what the page will show once the duplicate is added and played. No duplicate
  // that helps is turned down, unless there's a gain to beat and it does no better.
  claim (result is not none)
    == (added.plays_on(plan.problem.hall.placements.size)
      and is_better(added, plan)
      and is_better(added, stand)
      and if to_beat is some(rival) {
        pins > rival.gain.pins
          or (pins == rival.gain.pins and passages > rival.gain.passages)
          or (pins == rival.gain.pins
            and passages == rival.gain.passages
            and changes < rival.changes)
      })

  claim if result is some(found) {
    found.gain.pins == pins and found.gain.passages == passages and found.changes == changes
  }

  after = solve(with_added(plan.problem, duplicate)).plan
  gained = Gain.between(plan, after)
  if gained <= no_gain or not after.plays_on(plan.problem.hall.placements.size) { return none }
  found = Benefit { gain: gained, changes: changes_in(after).size }
  if to_beat is some(rival) and not found.beats(rival) { return none }
  with_stand = with_added(plan.problem, Placement { instrument: "", spot: duplicate.spot })
  if gained > Gain.between(plan, solve(with_stand).plan) { found } else { none }
}

fn with_added(take problem: Problem, added: Placement) -> Problem {
  claim result.hall.placements == problem.hall.placements + [added]
  claim result.cues == problem.cues and result.players == problem.players
  claim result.limits == problem.limits and result.learned == problem.learned

  problem.hall.placements.push(added)
  problem
}

// A better plan has fewer pins uncovered, or as many pins and fewer passages.
spec fn is_better(plan: Plan, other: Plan) -> Bool {
  uncovered_pins(plan) < uncovered_pins(other)
    or (uncovered_pins(plan) == uncovered_pins(other)
      and plan.uncovered().size < other.uncovered().size)
}

// The claim has its own count, so that a slip in the plan's can't change both.
spec fn uncovered_pins(plan: Plan) -> Int {
  plan.uncovered().count(cue => plan.problem.cues[cue].passage.pin is not none)
}
