// Where players can stand, and so every way in which a cue could be played.
import ./floor { Length, Spot, distance, squared_distance }
import ./problem { Cue, Entry, Grip, Problem, Reach, least_reach }

// Players face the conductor, so they stand this far behind an instrument if they can.
const step_back = 70

// Two placements that one player can reach together, from `spot`.
pub data Neighbors { first: Size, second: Size, spot: Spot }

pub fn spot_behind(instrument: Spot, reach: Reach) -> Spot {
  claim squared_distance(result, instrument) <= reach * reach

  Spot { x: instrument.x, y: max(0, instrument.y - min(reach, step_back)) }
}

// Says whether a player with some reach would stand here to be behind the instrument.
pub fn is_behind(spot: Spot, instrument: Spot) -> Bool {
  spot == spot_behind(instrument, distance(spot, instrument).clamp(least_reach, step_back))
}

// Returns a spot that's as near to one instrument as to the other, if it has both in reach.
fn spot_between(a: Spot, b: Spot, reach: Reach) -> Spot? {
  apart = max(1, distance(a, b))
  if apart > 2 * reach { return none }

  (left, right) = if a.x <= b.x { (a, b) } else { (b, a) }
  for back in reverse 0..=step_back {
    x = Length.of((a.x + b.x) / 2 + back * (right.y - left.y) / apart) else continue
    y = Length.of((a.y + b.y) / 2 - back * (right.x - left.x) / apart) else continue
    spot = Spot { x, y }
    if distance(spot, a) <= reach and distance(spot, b) <= reach { return spot }
  }

  none
}

pub fn neighbors(instruments: [Spot], reach: Reach) -> List<Neighbors> {
  var found = List<Neighbors>()
  for second in 0..instruments.size {
    for first in 0..second {
      spot = spot_between(instruments[first], instruments[second], reach) else continue
      found.push(Neighbors { first, second, spot })
    }
  }

  found
}

// A player stands either behind an instrument or between two neighbors.
pub fn standing_spots(problem: Problem) -> List<Spot> {
  claim every placed in problem.hall.placements {
    result.has(spot_behind(placed.spot, problem.limits.reach))
  }

  // The search's work grows with the square of their number.
  claim every j in 0..result.size {
    every i in 0..j { result[i] != result[j] }
  }

  spots_around(problem.hall.placements.map(placement => placement.spot), problem.limits.reach)
}

fn spots_around(instruments: [Spot], reach: Reach) -> List<Spot> {
  all = instruments.map(spot => spot_behind(spot, reach))
    + neighbors(instruments, reach).map(pair => pair.spot)

  var spots = List<Spot>()
  for spot in all {
    if not spots.has(spot) { spots.push(spot) }
  }

  spots
}

// A longer reach puts players further back, which can lengthen a walk. So a learned cue also has
// the spots of the reach that it was learned with, and its own, if any shorter reach gives that.
fn learned_spots(problem: Problem, cue: Cue, usual: [Spot]) -> List<Spot> {
  lesson = (problem.learned else return []).get(cue.passage.id) else return []
  (instruments, reach) =
    (problem.hall.placements.map(placement => placement.spot), problem.limits.reach)
  var spots = List<Spot>()
  if lesson.reach is some(shorter) and shorter < reach {
    spots = spots_around(instruments, shorter).filter(spot => not usual.has(spot))
  }

  is_listed = usual.has(lesson.spot) or spots.has(lesson.spot)
  if not is_listed and is_standing_spot(lesson.spot, instruments, reach) { spots.push(lesson.spot) }
  spots
}

// Says whether any reach up to this one gives the spot. If one does, so does the reach that only
// just gets from there to its instruments.
fn is_standing_spot(spot: Spot, instruments: [Spot], reach: Reach) -> Bool {
  instruments.any(farthest => {
    needed = max(least_reach, distance(spot, farthest))
    needed <= reach
      and spots_around(instruments.filter(other => distance(spot, other) <= needed), needed)
        .has(spot)
  })
}

spec fn is_a_way(entry: Entry, problem: Problem, cue: Cue, spots: [Spot]) -> Bool {
  entry.cue == cue and problem.allows(entry) and spots.has(entry.spot)
}

// These are all the ways to play the cue from these spots.
pub spec fn are_all_ways(found: [Entry], problem: Problem, cue: Cue, spots: [Spot]) -> Bool {
  every entry: Entry {
    if is_a_way(entry, problem, cue, spots) { found.has(entry) }
  }
}

// Returns, for each cue, the entries that the problem allows.
pub fn options(problem: Problem) -> List<List<Entry>> {
  claim result.size == problem.cues.size
  claim every i, cue in problem.cues {
    are_all_ways(result[i], problem, cue, standing_spots(problem))
  }

  spots = standing_spots(problem)
  problem.cues.map(cue => {
    options_for(problem, cue, spots) + options_for(problem, cue, learned_spots(problem, cue, spots))
  })
}

fn options_for(problem: Problem, cue: Cue, spots: [Spot]) -> List<Entry> {
  claim are_all_ways(result, problem, cue, spots)

  var found = List<Entry>()
  for placement, placed in problem.hall.placements {
    invariant every entry: Entry {
      if is_a_way(entry, problem, cue, spots) and entry.placement < placement { found.has(entry) }
    }

    if placed.instrument != cue.passage.instrument { continue }
    for spot in spots {
      spec before = found
      for player in 0..problem.players {
        invariant every entry: Entry {
          is_done = entry.placement == placement and entry.spot == spot and entry.player < player
          if before.has(entry) or (is_a_way(entry, problem, cue, spots) and is_done) {
            found.has(entry)
          }
        }

        ways = Grip.all.map(grip => Entry { cue, player, placement, spot, grip })
        found.append(ways.filter(entry => problem.allows(entry)))
      }
    }
  }

  found
}
