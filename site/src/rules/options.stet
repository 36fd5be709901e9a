// Where players can stand, and so every way in which a cue could be played.
import ./floor { Length, Spot, distance }
import ./problem { Cue, Entry, Grip, Problem, Reach }

// Players face the conductor, so they stand this far behind an instrument if they can.
const step_back = 70

// Two placements that one player can reach together, from `spot`.
pub data Neighbors { first: Size, second: Size, spot: Spot }

pub fn spot_behind(instrument: Spot, reach: Reach) -> Spot {
  Spot { x: instrument.x, y: max(0, instrument.y - min(reach, step_back)) }
}

// Returns a spot that's as near to one instrument as to the other, if it has both in reach.
fn spot_between(a: Spot, b: Spot, reach: Reach) -> Spot? {
  apart = max(1, distance(a, b))
  if apart > 2 * reach { return none }

  (left, right) = if a.x <= b.x { (a, b) } else { (b, a) }
  for back in reverse 0..=step_back {
    x = Length.of((a.x + b.x) / 2 + back * (right.y - left.y) / apart) else continue
    y = Length.of((a.y + b.y) / 2 - back * (right.x - left.x) / apart) else continue
    spot = Spot { x, y }
    if distance(spot, a) <= reach and distance(spot, b) <= reach { return spot }
  }

  none
}

pub fn neighbors(instruments: [Spot], reach: Reach) -> List<Neighbors> {
  var found = List<Neighbors>()
  for second in 0..instruments.size {
    for first in 0..second {
      spot = spot_between(instruments[first], instruments[second], reach) else continue
      found.push(Neighbors { first, second, spot })
    }
  }

  found
}

// Returns, for each cue, the entries that the problem allows. A player stands either behind an
// instrument or between two neighbors.
pub fn options(problem: Problem) -> List<List<Entry>> {
  claim result.size == problem.cues.size

  instruments = problem.hall.placements.map(placement => placement.spot)
  reach = problem.limits.reach
  spots = instruments.map(spot => spot_behind(spot, reach))
    + neighbors(instruments, reach).map(pair => pair.spot)

  problem.cues.map(cue => options_for(problem, cue, spots))
}

fn options_for(problem: Problem, cue: Cue, spots: [Spot]) -> List<Entry> {
  var found = List<Entry>()
  for placement, placed in problem.hall.placements {
    if placed.instrument != cue.passage.instrument { continue }
    for spot in spots {
      for player in 0..problem.players {
        ways = Grip.all.map(grip => Entry { cue, player, placement, spot, grip })
        found.append(ways.filter(entry => problem.allows(entry)))
      }
    }
  }

  found
}
