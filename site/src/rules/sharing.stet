// Shares out one night's cues. A single search, in search.stet, may be cut short, and counts a
// split passage as one, so it can lose something that has to come first. Each layer here searches
// again to protect one such thing. A function calls those that are indented below it.
//
//   solve, without learned parts
//     share_protecting_pins
//       share_protecting_halves, in halves.stet
//
//   solve, with learned parts
//     share_protecting_kept_parts
//       share_protecting_learners
//         share_protecting_halves
//       weigh_against_afresh, which may call share_protecting_pins and share_protecting_learners
import ./attempt { Attempt, Certainty }
import ./halves { share_protecting_halves }
import ./options { options, standing_spots }
import ./plan { Plan }
import ./problem { Entry, Lesson, Problem }
import ./search { Search, filled_from }

// This is how many steps one sweep of a scene may take.
pub const usual_budget = 120_000

// The pins alone get this many times the budget, if one of them is in doubt. So do learned parts.
const budget_multiple = 16

pub data Solution { plan: Plan, certainty: Certainty }

pub fn solve(problem: Problem, budget: Int = usual_budget) -> Solution {
  claim result.plan.problem == problem

  // However soon the search stops, a cue is uncovered only if each way to play it is blocked, and a
  // learner loses one only if each of their ways is. A pinned cue is only blocked by other pins,
  // and a learned one by pins and other learned cues.
  claim every cue in 0..problem.cues.size {
    every entry: Entry {
      player = result.plan.entries[cue]?.player
      if (player is none or (entry.player == problem.learner(cue) and entry.player != player))
          and entry.cue == problem.cues[cue]
          and problem.allows(entry)
          and standing_spots(problem).has(entry.spot) {
        result.plan.blocks(cue, entry)
      }
    }
  }

  all = options(problem)
  found = if problem.has_lessons() {
    share_protecting_kept_parts(problem, all, budget)
  } else {
    share_protecting_pins(problem, all, budget)
  }

  certainty = found.certainty()
  Solution { plan: take found.plan, certainty }
}

// The other cues may have crowded out the only way that keeps a pin. So if one is in doubt, the
// pins are shared by themselves, and the rest round them.
fn share_protecting_pins(problem: Problem, all: [List<Entry>], budget: Int) -> Attempt {
  claim result.plan.is_filled_from(problem, all)

  found = share_protecting_halves(problem, all, budget)
  if not found.doubts_a_pin() { return found }

  pinned = all.map(choices => choices.filter(entry => entry.cue.passage.is_pinned()))
  pins = Search(problem, pinned).run(budget, multiple: budget_multiple).entries
  if not Plan(problem, all, pins).is_better_for_pins_than(found.plan) { return found }
  Attempt { plan: Plan(problem, all, fit_around(pins, problem, all, budget)), bounds: none }
}

// Shares the other cues, and leaves the pinned ones just as they are in `pins`.
fn fit_around(pins: [Entry?], problem: Problem, all: [List<Entry>], budget: Int) -> List<Entry?> {
  narrowed = List.filled_by(all.size, cue => {
    all[cue].filter(entry => not entry.cue.passage.is_pinned() or pins[cue] == entry)
  })

  filled_from(Search(problem, narrowed).run(budget).entries, pins)
}

// Starting from the plan that was kept means that keeping it can't lose any of it.
fn share_protecting_kept_parts(problem: Problem, all: [List<Entry>], budget: Int) -> Attempt {
  claim result.plan.is_filled_from(problem, all)

  kept = Plan(problem, all, as_kept(problem, all))
  found = share_protecting_learners(kept, all, budget)
  if trades_for_a_pin(kept, found.plan) or found.doubts_a_pin() {
    weigh_against_afresh(found, kept, all, budget)
  } else {
    found
  }
}

// Returns how each cue was played when the parts were kept, if that's still one of its options.
// Taking an instrument off renumbers the later ones, so the placement only settles a tie.
fn as_kept(problem: Problem, all: [List<Entry>]) -> List<Entry?> {
  List.filled_by(all.size, cue => {
    Lesson { player, placement, spot, grip, .. } = try problem.lesson(cue)
    all[cue]
      .filter(entry => (entry.player, entry.spot, entry.grip) == (player, spot, grip))
      .min_by(entry => entry.placement != placement)
  })
}

// If the parts can be played as they were kept, a search only upsets them to save a pin.
fn trades_for_a_pin(kept: Plan, found: Plan) -> Bool {
  kept.is_as_learned() and not found.is_as_learned()
}

// Learned parts cost no pin that's kept without them. But nor are they upset for a pin that only
// this search was lucky enough to save, or keeping them would move passages.
fn weigh_against_afresh(
  take found: Attempt,
  take kept: Plan,
  all: [List<Entry>],
  budget: Int,
) -> Attempt {
  proved require kept.is_filled_from(kept.problem, all)
    and found.plan.is_filled_from(kept.problem, all)
  claim result.plan.is_filled_from(kept.problem, all)

  afresh = share_protecting_pins(Problem { ..kept.problem, learned: none }, all, budget)
  if not found.is_cut_short() and not afresh.is_cut_short() { return found }

  if trades_for_a_pin(kept, found.plan) and not afresh.plan.is_better_for_pins_than(kept) {
    Attempt { plan: kept, bounds: none }
  } else if afresh.plan.is_better_for_pins_than(found.plan) {
    share_protecting_learners(Plan(kept.problem, all, afresh.plan.entries), all, budget)
  } else {
    found
  }
}

// The pins and the learners' own cues are shared by themselves first, so that nothing else can
// crowd out the best way for them. The answer is never worse than `start`.
fn share_protecting_learners(start: Plan, all: [List<Entry>], budget: Int) -> Attempt {
  claim result.plan.is_filled_from(start.problem, all)

  problem = start.problem
  own = List.filled_by(all.size, cue => {
    all[cue].filter(entry => entry.cue.passage.is_pinned() or entry.player == problem.learner(cue))
  })

  first = Search(problem, own, guide: start.entries).run(budget, multiple: budget_multiple).entries
  share_protecting_halves(problem, all, budget, guide: first)
}
