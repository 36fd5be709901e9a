// The passage that's being looked at.
import ../rules/problem { Cue }
import ./playback
import ./session

pub var passage_id: Int? = none

// This is its position in the plan, or none once it has been deleted.
pub live position = session.plan.problem.cues.find_where(cue => cue.passage.id == @passage_id)

pub fn select(cue: Cue) {
  @passage_id = cue.passage.id
  playback.seek(cue.start)
}

pub fn clear() { @passage_id = none }
