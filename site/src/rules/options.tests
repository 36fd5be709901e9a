import ../helpers/problems { cue_on, place, problem_of }
import ./problem { Lesson }

test "a player stands behind an instrument, or between it and its neighbor" {
  found =
    options(problem_of(1, [cue_on("Drum", 0, 1), cue_on("Gong", 1, 2), cue_on("Anvil", 2, 3)]))
  expect found[0].map(entry => entry.spot) == [Spot { x: 100, y: 130 }, Spot { x: 180, y: 140 }]
  expect found[1].map(entry => entry.spot) == [Spot { x: 700, y: 130 }]
  expect found[2].is_empty()
}

test "two instruments are neighbors up to twice the reach apart" (x: u8, y: u8) {
  (a, b) = (Spot { x: 400, y: 400 }, Spot { x: 200 + Int(x), y: 300 + Int(y) })
  between = spot_between(a, b, 100)
  if distance(a, b) < 199 { expect between is not none }
  if distance(a, b) > 200 { expect between is none }
}

expect spot_between(Spot { x: 0, y: 90 }, Spot { x: 200, y: 90 }, 100) == Spot { x: 100, y: 90 }

test "every two neighbors are found, in whatever order they were set out" {
  spots = [100, 900, 400, 250, 1000].map(x => Spot { x, y: 200 })
  expect neighbors(spots, 100).map(pair => (Int(pair.first), Int(pair.second)))
    == [(0, 3), (2, 3), (1, 4)]
}

test "instruments that a small platform has pushed together give no more ways to play" {
  var problem = problem_of(1, [cue_on("Drum", 0, 1)])
  problem.hall.placements = [place("Drum", 100)] + List.filled(19, place("Gong", 100))
  expect options(problem)[0].map(entry => entry.spot)
    == [Spot { x: 100, y: 130 }, Spot { x: 100, y: 200 }]
}

// The drum was learned with this reach, and from the spot that's this far back from the middle.
fn spots_for_learned_drum(reach: Reach?, back: Int) -> List<(Int, Int)> {
  var problem = problem_of(1, [cue_on("Drum", 0, 1)])
  lesson = Lesson {
    player: 0,
    placement: 0,
    spot: Spot { x: 180, y: 200 - back },
    grip: :both,
    reach,
  }

  problem.learned = Map.of([lesson], one => (0, one))
  options(problem)[0].map(entry => (Int(entry.spot.x), Int(entry.spot.y)))
}

test spots_for_learned_drum {
  100, 60  => [(100, 130), (180, 140)]
  90, 41   => [(100, 130), (180, 140), (180, 159)]
  none, 41 => [(100, 130), (180, 140), (180, 159)]
  50, 41   => [(100, 130), (180, 140), (100, 150), (180, 159)]

  // No reach would put a player in front, so that spot is from some other layout.
  100, -20 => [(100, 130), (180, 140)]
}
