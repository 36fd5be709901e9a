// Edits that a test can make to any tour.
import random
import ../rules/floor { Spot }
import ../rules/sharing { solve }
import ../rules/tour { Tour }

pub fn kept(take tour: Tour) -> Tour {
  tour.keep_parts(solve(tour.problem()).plan)
  tour
}

// Keeps the parts as they're pinned, and releases the pins.
pub fn learned_as_pinned(take tour: Tour) -> Tour {
  tour.keep_parts(solve(tour.problem()).plan)
  for passage in copy tour.passages { tour.pin(passage.id, none) }
  tour
}

// Pins one in every `stride` passages to the player who has it. Also returns how many that first
// plan leaves uncovered, which is a sharing that keeps all the pins.
pub fn pinned_as_planned(take tour: Tour, stride: Size) -> (Tour, Size) {
  first = solve(tour.problem()).plan
  for i, held in first.entries {
    if held is some(entry) and i % stride == 0 { tour.pin(entry.cue.passage.id, entry.player) }
  }

  (tour, first.uncovered().size)
}

// One passage in `stride` is pinned to anyone at all, so some pins clash.
pub fn with_random_pins(take tour: Tour, seed: Int, stride: Size) -> Tour {
  var rng = random.new(seed)
  for id in 0..tour.passages.size by stride { tour.pin(id, rng.below(tour.players.size)) }
  tour
}

// Splits every other passage or so, at any bar that it allows.
pub fn split_at_random(take tour: Tour, seed: Int) -> Tour {
  var rng = random.new(seed)
  for position in reverse 0..tour.passages.size {
    (first, last) = (tour.passages[position].first_bar, tour.passages[position].last_bar)
    if first < last and rng.below(2) == 0 {
      tour.split_passage(position, first + 1 + rng.below(last - first))
    }
  }

  tour
}

pub type Shift = nudged | wider | closer

// Moves one instrument 10 cm, or spaces them all an eighth wider or closer.
pub fn shifted(take tour: Tour, shift: Shift, nudged: Size = 0) -> Tour {
  tour.hall().resize(1700, 800)
  eighths = [8, 9, 7][Int(shift)]
  for edit placed in tour.hall().placements {
    placed.spot = Spot { x: placed.spot.x * eighths / 8, y: placed.spot.y * eighths / 8 }
  }

  if shift == :nudged { tour.hall().placements[nudged].spot.x += 10 }
  tour
}
