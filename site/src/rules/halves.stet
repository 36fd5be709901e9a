// Once one half of a split passage is lost, the search gains only time by playing another. But
// that's still played if it can be, and if it's pinned or learned, it comes before the cues that
// aren't. So room is made for such halves afterwards, and everything is shared again round them.
import ./attempt { Attempt, Bounds }
import ./plan { Plan }
import ./problem { Entry, Problem, Standing }
import ./search { Search, filled_from }
import ./stakes { Fate, fate_of, stakes_for, stakes_for_room }

// With no halves to make room for, this is a single search. Otherwise each pinned or learned half
// that gains by the room is promised as much in the next, until none does.
pub fn share_protecting_halves(
  problem: Problem,
  all: [List<Entry>],
  budget: Int,
  guide: [Entry?] = [],
) -> Attempt {
  claim result.plan.is_filled_from(problem, all)

  halves = problem.cues_by_passage().filter(cues => cues.size > 1).flat_map(cues => cues)
  var promised = List.filled(all.size, Fate.uncovered)
  var found = Search(problem, all, guide: guide).run(budget)
  floor_for_all = copy found.floor
  loop {
    var plan = Plan(problem, all, found.entries)
    plan = with_room_for(halves, :pinned, plan, all, budget)
    plan = with_room_for(halves, :learned, plan, all, budget)
    if not promise_gains(edit promised, halves, found.entries, plan) {
      return Attempt {
        plan: with_room_for(halves, :other, plan, all, budget),
        bounds: Bounds { loss: found.loss, floor: found.floor, floor_for_all },
      }
    }

    stakes = stakes_for(problem, all, promised: promised)
    found = Search(problem, all, guide: plan.entries, stakes: stakes).run(budget)
  }
}

// Promises each pinned or learned half its fate in the plan, if that's better than the search gave
// it and than it's been promised. Returns whether there were any.
fn promise_gains(
  edit promised: List<Fate>,
  halves: [Size],
  searched: [Entry?],
  plan: Plan,
) -> Bool {
  var has_changed = false
  for cue in halves.filter(half => plan.problem.standing(half) != :other) {
    learner = plan.problem.learner(cue)
    fate = fate_of(plan.entries[cue]?.player, learner)
    if fate.is_better_than(promised[cue])
        and fate.is_better_than(fate_of(searched[cue]?.player, learner)) {
      (promised[cue], has_changed) = (fate, true)
    }
  }

  has_changed
}

// Makes room for as much as it can of the uncovered halves of this standing. No cue of that or an
// earlier one is uncovered for them, or taken from its learner.
fn with_room_for(
  halves: [Size],
  turn: Standing,
  take plan: Plan,
  all: [List<Entry>],
  budget: Int,
) -> Plan {
  proved require plan.is_filled_from(plan.problem, all)
  claim result.is_filled_from(plan.problem, all)

  problem = plan.problem
  wanted = halves.filter(cue => plan.entries[cue] is none and problem.standing(cue) == turn)
  if wanted.is_empty() { return plan }

  var narrowed = List.filled(all.size, List<Entry>()), held = List<Size>()
  for cue in wanted { narrowed[cue] = all[cue] }
  for cue, current in plan.entries {
    player = current?.player else continue
    if problem.standing(cue).comes_after(turn) { continue }
    learner = problem.learner(cue)
    narrowed[cue] = all[cue].filter(entry => player != learner or entry.player == player)
    held.push(cue)
  }

  stakes = stakes_for_room(problem, wanted, held)
  found = Search(problem, narrowed, guide: plan.entries, stakes: stakes).run(budget).entries
  if wanted.all(cue => found[cue] is none) { return plan }
  Plan(problem, all, filled_from(plan.entries, found))
}
