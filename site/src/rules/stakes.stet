// The search's order of preferences, as one number that adds up over the cues.
import ./problem { Entry, Problem }

// What's lost if a cue is uncovered, and if it's given to anyone but its learner. Neither counts
// what would be lost in any case.
pub data Stake { uncovered: Int = 0, moved: Int = 0, learner: Size? = none }

pub fn Stake.loss(self, player: Size?) -> Int {
  if player is none { @uncovered } else if player == @learner { 0 } else { @moved }
}

// One of each of these outweighs all that come after it: an uncovered pin, an uncovered cue that
// was learned, a cue that's moved from its learner, and any other uncovered cue.
pub fn stakes(problem: Problem, options: [List<Entry>]) -> List<Stake> {
  learned = problem.learned?.size else 0
  moved = options.size + 1
  dropped = moved * (learned + 1)
  pin = dropped * (learned + 1)
  List.filled_by(options.size, cue => {
    if options[cue].is_empty() { return Stake {} }
    uncovered = if problem.cues[cue].passage.pin is none { 1 } else { pin + 1 }
    learner = problem.learner(cue) else return Stake { uncovered }
    if options[cue].any(entry => entry.player == learner) {
      Stake { uncovered: uncovered + dropped, moved, learner }
    } else {
      Stake { uncovered: uncovered + dropped - moved }
    }
  })
}
