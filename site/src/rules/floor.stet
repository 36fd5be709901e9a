// Places on the platform, and how long it takes to walk between them. Lengths are centimeters.
import json { Json }
import ./clock { second }

pub type Length = Int where 0 <= it <= 4000
pub type Pace = Int where 10 <= it <= 500  // This is in centimeters a second.

// x is measured from the left as the audience sees it, and y from the back of the platform.
pub data Spot is Json { x: Length, y: Length }

pub fn squared_distance(a: Spot, b: Spot) -> Int {
  (a.x - b.x) * (a.x - b.x) + (a.y - b.y) * (a.y - b.y)
}

// This rounds up, so that no walk is taken to be shorter than it is.
pub fn distance(a: Spot, b: Spot) -> Int {
  claim 0 <= result <= 6000 and result * result >= squared_distance(a, b)
  claim result == 0 or (result - 1) * (result - 1) < squared_distance(a, b)

  squared = squared_distance(a, b)
  root = squared.isqrt()
  if root * root < squared { root + 1 } else { root }
}

// Returns the least time in which the distance can be covered at this pace.
pub fn walk_time(from: Spot, to: Spot, pace: Pace) -> Int {
  claim (result - 1) * pace < distance(from, to) * 1_000_000 <= result * pace
  claim 0 <= result <= 600_000_000

  (distance(from, to) * second).ceil_div(pace)
}

expect distance(Spot { x: 100, y: 500 }, Spot { x: 400, y: 100 }) == 500
expect distance(Spot { x: 0, y: 0 }, Spot { x: 1, y: 1 }) == 2
expect walk_time(Spot { x: 0, y: 0 }, Spot { x: 300, y: 0 }, 120) == 2_500_000
