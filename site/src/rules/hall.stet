// One night's platform, and where the instruments stand on it.
import json { Json }
import ./floor { Spot, distance }

// An instrument's center stays this far from the edges, which leaves room for its player.
const margin = 100
const grid_step = 50

// Instruments whose centers are closer than this would touch.
const clearance = 140

pub type Extent = Int where 300 <= it <= 4000

// Two placements that name the same instrument are an original and its duplicate.
pub data Placement is Json { instrument: Text, spot: Spot }
pub data Hall is Json { name: Text, width: Extent, depth: Extent, placements: List<Placement> = [] }

pub fn Hall.has(self, instrument: Str) -> Bool {
  @placements.any(placement => placement.instrument == instrument)
}

// Returns the nearest spot at which an instrument is on the platform.
pub fn Hall.spot_near(self, x: Int, y: Int) -> Spot {
  claim 0 < result.x < @width and 0 < result.y < @depth

  Spot { x: x.clamp(margin, @width - margin), y: y.clamp(margin, @depth - margin) }
}

pub fn Hall.move(edit self, placement: Size, x: Int, y: Int) {
  @placements[placement].spot = @spot_near(x, y)
}

// Wherever the earlier hall had an instrument, this one has too.
pub spec fn Hall.has_spots_of(self, before: Hall) -> Bool {
  @placements.size >= before.placements.size
    and every i, was in before.placements { @placements[i].spot == was.spot }
}

pub spec fn Hall.is_renamed(self, before: Hall, from: Str, to: Str) -> Bool {
  (@name, @width, @depth) == (before.name, before.width, before.depth)
    and @placements.size == before.placements.size
    and every i, was in before.placements {
      @placements[i]
        == if was.instrument == from { Placement { ..was, instrument: to } } else { was }
    }
}

pub fn Hall.rename(edit self, from: Str, to: Str) {
  claim @is_renamed(old self, from, to)

  for edit placement in @placements {
    if placement.instrument == from { placement.instrument = to }
  }
}

// Instruments that a smaller platform would leave out are brought in to its edge.
pub fn Hall.resize(edit self, width: Extent, depth: Extent) {
  (@width, @depth) = (width, depth)
  for i in 0..@placements.size { @move(i, @placements[i].spot.x, @placements[i].spot.y) }
}

// Returns the spot nearest the target that has room for another instrument, if any has.
pub fn Hall.free_spot_near(self, target: Spot) -> Spot? {
  var free = List<Spot>()
  for y in margin..=@depth - margin by grid_step {
    for x in margin..=@width - margin by grid_step {
      spot = Spot { x, y }
      if @placements.all(other => distance(other.spot, spot) >= clearance) { free.push(spot) }
    }
  }

  free.min_by(spot => distance(spot, target))
}

// Brings an instrument on near the middle, for the stage manager to move.
pub fn Hall.set_out(edit self, instrument: Str) {
  claim @placements.size == old @placements.size + 1 and @has(instrument)

  middle = @spot_near(@width / 2, @depth / 2)
  @placements.push(Placement { instrument, spot: @free_spot_near(middle) else middle })
}

// Names the instrument that's nearest a spot, leaving out the one at `except`.
pub fn Hall.label_near(self, spot: Spot, except: Size? = none) -> Text? {
  others = List.filled_by(@placements.size, i => i).filter(i => i != except)
  @label(try others.min_by(i => distance(@placements[i].spot, spot)))
}

// A duplicate is numbered, as in "Triangle 2". It skips a number that's another instrument's name.
pub fn Hall.label(self, placement: Size) -> Text {
  name = @placements[placement].instrument
  earlier = @placements[..placement].count(other => other.instrument == name)
  var number = 1
  for _ in 0..earlier {
    number += 1
    while @has("{name} {number}") { number += 1 }
  }

  if earlier == 0 { name } else { "{name} {number}" }
}
