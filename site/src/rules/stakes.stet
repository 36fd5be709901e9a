// The search's order of preferences, as a loss that adds up over the cues. All that was split from
// one passage counts as one, and as lost if any of it is.
import ./problem { Entry, Problem }

// `passages` weighs those that are uncovered or moved, as `stakes` says. Losses are compared by
// that first, so the time that's unplayed only settles a tie.
pub data Loss { passages: Int = 0, time: Int = 0 }
pub Loss is Ordered

pub fn Loss.plus(self, other: Loss) -> Loss {
  Loss { passages: @passages + other.passages, time: @time + other.time }
}

// What becomes of a cue, from worst to best. One that nobody learned can't be moved.
pub type Fate = uncovered | moved | played

pub fn Fate.is_better_than(self, other: Fate) -> Bool { Int(self) > Int(other) }

pub fn fate_of(player: Size?, learner: Size?) -> Fate {
  if player is none {
    :uncovered
  } else if learner is none or player == learner {
    :played
  } else {
    :moved
  }
}

// What's lost if a cue is uncovered, the time that then goes unplayed, and what's lost if it's
// given to anyone but its learner. None counts what would be lost in any case. A half's share of
// its passage's loss is in `half`.
pub data Stake {
  uncovered: Int = 0,
  time: Int = 0,
  moved: Int = 0,
  learner: Size? = none,
  half: Half? = none,
}

// `last` is the last cue that was split from the same passage.
pub data Half { last: Size, uncovered: Harm, moved: Harm }

// What one passage loses for its pin, for its learner, and for being uncovered at all.
pub data Harm { pin: Int = 0, learning: Int = 0, cover: Int = 0 }

fn Harm.total(self) -> Int { @pin + @learning + @cover }

fn Harm.with_worst_of(self, other: Harm) -> Harm {
  Harm {
    pin: max(@pin, other.pin),
    learning: max(@learning, other.learning),
    cover: max(@cover, other.cover),
  }
}

fn Harm.beyond(self, other: Harm) -> Harm {
  worst = @with_worst_of(other)
  Harm {
    pin: worst.pin - other.pin,
    learning: worst.learning - other.learning,
    cover: worst.cover - other.cover,
  }
}

// What has been counted so far for each split passage, by its last cue. They're in that order, so
// that equal sets are equal lists.
pub type Counted = List<(Size, Harm)>

// Returns what this fate adds to a loss's `passages`, and notes it if it's a half's.
pub fn Stake.count(self, fate: Fate, edit counted: Counted) -> Int {
  if fate == :played { return 0 }
  own = if fate == :moved { @moved } else { @uncovered }
  half = @half else return own
  at = counted.partition_point(one => one.0 < half.last)
  if counted.get(at)?.0 != half.last { counted.insert(at, (half.last, Harm {})) }
  before = counted[at].1
  counted[at].1 = before.with_worst_of(if fate == :moved { half.moved } else { half.uncovered })
  own + counted[at].1.total() - before.total()
}

// Says whether some passage has halves both before this cue and from it on.
pub fn separates_halves(stakes: [Stake], cue: Size) -> Bool {
  stakes[..cue].any(stake => stake.half is some(half) and half.last >= cue)
}

// One of each of these outweighs all that come after it: an uncovered pin, an uncovered passage
// that was learned, one that's moved from its learner, and any other uncovered passage. A half
// that fares worse than it's been `promised` also counts by itself.
pub fn stakes(problem: Problem, options: [List<Entry>], promised: [Fate]) -> List<Stake> {
  learned = problem.learned?.size else 0
  moved = Harm { learning: options.size + 1 }
  dropped = moved.learning * (learned + 1)
  uncovered = List.filled_by(options.size, cue => Harm {
    pin: if problem.cues[cue].passage.pin is none { 0 } else { dropped * (learned + 1) },
    learning: if problem.learner(cue) is none { 0 } else { dropped },
    cover: 1,
  })

  learners: List<Size?> = List.filled_by(options.size, cue => {
    options[cue].first_where(entry => entry.player == problem.learner(cue))?.player
  })

  var all = List.filled(options.size, Stake {})
  for cues in problem.passages() {
    var certain = Harm {}
    for cue in cues {
      if options[cue].is_empty() { certain = certain.with_worst_of(uncovered[cue]) }
      if learners[cue] != problem.learner(cue) { certain = certain.with_worst_of(moved) }
    }

    for cue in cues {
      half = Half {
        last: cues[cues.size - 1],
        uncovered: uncovered[cue].beyond(certain),
        moved: moved.beyond(certain),
      }

      time = if options[cue].is_empty() { 0 } else { problem.cues[cue].length() }
      all[cue] = if cues.size == 1 {
        Stake {
          uncovered: half.uncovered.total(),
          time,
          moved: half.moved.total(),
          learner: learners[cue],
        }
      } else {
        promise = promised.get(cue) else :uncovered
        Stake {
          uncovered: if promise != :uncovered { uncovered[cue].total() } else { 0 },
          time,
          moved: if promise == :played { moved.total() } else { 0 },
          learner: learners[cue],
          half,
        }
      }
    }
  }

  all
}
