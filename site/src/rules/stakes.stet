// The search's order of preferences, as a loss that adds up over the cues. All that was split from
// one passage counts as one, and as lost if any of it is.
import ./problem { Entry, Problem }

// Four preferences in one number, since the search adds and compares them at every step. It isn't
// a count of anything.
pub type Weight = Int

// One of each of these outweighs all that come after it: an uncovered pin, an uncovered passage
// that was learned, one that's moved from its learner, and any uncovered passage.
data Weights { pin: Weight, dropped: Weight, moved: Weight, uncovered: Weight }

fn Weights.new(problem: Problem) -> Weights {
  learned = problem.learned?.size else 0
  moved = problem.cues.size + 1
  dropped = moved * (learned + 1)
  Weights { pin: dropped * (learned + 1), dropped, moved, uncovered: 1 }
}

// Losses are compared by their weight first, so the time that's unplayed only settles a tie.
pub data Loss { weight: Weight = 0, time: Int = 0 }
pub Loss is Ordered

pub fn Loss.plus(self, other: Loss) -> Loss {
  Loss { weight: @weight + other.weight, time: @time + other.time }
}

// What becomes of a cue, from worst to best. One that nobody learned can't be moved.
pub type Fate = uncovered | moved | played

pub fn Fate.is_better_than(self, other: Fate) -> Bool { Int(self) > Int(other) }

pub fn fate_of(player: Size?, learner: Size?) -> Fate {
  if player is none {
    :uncovered
  } else if learner is none or player == learner {
    :played
  } else {
    :moved
  }
}

// What one passage loses for its pin, for its learner, and for being uncovered at all. They're kept
// apart so that each is counted once, however many of its halves are lost.
pub data Harm { pin: Weight = 0, learning: Weight = 0, cover: Weight = 0 }

fn Harm.weight(self) -> Weight { @pin + @learning + @cover }

fn Harm.with_worst_of(self, other: Harm) -> Harm {
  Harm {
    pin: max(@pin, other.pin),
    learning: max(@learning, other.learning),
    cover: max(@cover, other.cover),
  }
}

fn Harm.beyond(self, other: Harm) -> Harm {
  worst = @with_worst_of(other)
  Harm {
    pin: worst.pin - other.pin,
    learning: worst.learning - other.learning,
    cover: worst.cover - other.cover,
  }
}

// The harm that's done if a cue is uncovered, and if it's given to anyone but its learner.
data Risk { uncovered: Harm = Harm {}, moved: Harm = Harm {} }

fn Risk.new(problem: Problem, cue: Size, weights: Weights) -> Risk {
  uncovered = Harm {
    pin: if problem.cues[cue].passage.is_pinned() { weights.pin } else { 0 },
    learning: if problem.learner(cue) is none { 0 } else { weights.dropped },
    cover: weights.uncovered,
  }

  Risk { uncovered, moved: Harm { learning: weights.moved } }
}

fn Risk.beyond(self, certain: Harm) -> Risk {
  Risk { uncovered: @uncovered.beyond(certain), moved: @moved.beyond(certain) }
}

// Leaves just the harm of the fates that are worse than this one.
fn Risk.below(self, promised: Fate) -> Risk {
  match promised {
    :uncovered => Risk {}
    :moved => Risk { uncovered: @uncovered }
    :played => self
  }
}

// What can be lost by one cue, whether it's a whole passage or a half. The harm `to_passage` is
// shared with any other halves, of which `last_half` is the last. The harm `to_promise` counts by
// itself. `time` goes unplayed if the cue is uncovered.
pub type Stake {
  to_passage: Risk = Risk {},
  to_promise: Risk = Risk {},
  last_half: Size? = none,
  pub readonly time: Int = 0,
  pub readonly learner: Size? = none,
}

// What has been counted so far for each split passage, by its last cue. They're in that order, so
// that equal sets are equal lists.
pub type Counted = List<(Size, Harm)>

// Returns what this fate adds to a loss's weight, and notes it if it's a half's.
pub fn Stake.weigh(self, fate: Fate, edit counted: Counted) -> Weight {
  match fate {
    :uncovered => @to_promise.uncovered.weight() + @count_once(@to_passage.uncovered, edit counted)
    :moved => @to_promise.moved.weight() + @count_once(@to_passage.moved, edit counted)
    :played => 0
  }
}

fn Stake.count_once(self, harm: Harm, edit counted: Counted) -> Weight {
  last = @last_half else return harm.weight()
  at = counted.partition_point(one => one.0 < last)
  if counted.get(at)?.0 != last { counted.insert(at, (last, Harm {})) }
  before = counted[at].1
  counted[at].1 = before.with_worst_of(harm)
  counted[at].1.weight() - before.weight()
}

// Says whether some passage has halves both before this cue and from it on.
pub fn separates_halves(stakes: [Stake], cue: Size) -> Bool {
  stakes[..cue].any(stake => stake.last_half is some(last) and last >= cue)
}

// None of these counts what would be lost in any case. A half that fares worse than it's been
// `promised` also counts by itself.
pub fn stakes_for(problem: Problem, options: [List<Entry>], promised: [Fate] = []) -> List<Stake> {
  weights = Weights(problem)
  risks = List.filled_by(options.size, cue => Risk(problem, cue, weights))
  learners: List<Size?> = List.filled_by(options.size, cue => {
    options[cue].first_where(entry => entry.player == problem.learner(cue))?.player
  })

  var all = List.filled(options.size, Stake {})
  for cues in problem.cues_by_passage() {
    var certain = Harm {}
    for cue in cues {
      if options[cue].is_empty() { certain = certain.with_worst_of(risks[cue].uncovered) }
      if learners[cue] != problem.learner(cue) { certain = certain.with_worst_of(risks[cue].moved) }
    }

    for cue in cues {
      all[cue] = Stake {
        to_passage: risks[cue].beyond(certain),
        to_promise: risks[cue].below(promised.get(cue) else :uncovered),
        last_half: if cues.size > 1 { cues.last() } else { none },
        time: if options[cue].is_empty() { 0 } else { problem.cues[cue].length() },
        learner: learners[cue],
      }
    }
  }

  all
}

// To make room for the `wanted` cues, only their time is at stake. So losing any that's `held`
// outweighs them all.
pub fn stakes_for_room(problem: Problem, wanted: [Size], held: [Size]) -> List<Stake> {
  var all = List.filled(problem.cues.size, Stake {})
  for cue in wanted { all[cue].time = problem.cues[cue].length() }
  for cue in held {
    all[cue] = Stake {
      to_passage: Risk { uncovered: Harm { cover: 1 } },
      learner: problem.learner(cue),
    }
  }

  all
}
