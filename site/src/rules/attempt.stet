// A plan with the evidence for it, and how certain that makes it that no other does better.
import ./plan { Plan }
import ./stakes { Loss }

// Unless the search was cut short, no other choice among the options loses fewer passages without
// doing worse by a pinned or a learned half. If it's complete, none that ties leaves less time
// unplayed either.
pub type Certainty = cut_short | time_in_doubt | complete

// What a search lost, and the least that could be. `floor` may only hold for the sharings that keep
// some promises to halves. One that doesn't could still tie, so the time is measured against a
// floor that holds for all.
pub data Bounds { loss: Loss, floor: Loss, floor_for_all: Loss }

// A plan that was chosen over the search's own answer has no bounds.
pub data Attempt { plan: Plan, bounds: Bounds? }

pub fn Attempt.certainty(self) -> Certainty {
  Bounds { loss, floor, floor_for_all } = @bounds else return :cut_short
  if @plan.problem.has_lessons() and @plan.uncovered().is_empty() and @plan.is_as_learned() {
    return :complete
  }

  if floor.weight < loss.weight { return :cut_short }
  if loss == floor_for_all or loss.time == 0 { :complete } else { :time_in_doubt }
}

pub fn Attempt.is_cut_short(self) -> Bool { @certainty() == :cut_short }

pub fn Attempt.doubts_a_pin(self) -> Bool { @is_cut_short() and not @plan.lost_pins().is_empty() }
