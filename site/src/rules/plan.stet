// A plan says who plays each cue. The search only proposes one. Nothing gets into a Plan without
// passing the checks here, and promises.stet proves what follows from them.
import ./problem { Cue, Entry, Limits, Problem, Standing, clash }
import ./readiness { changes_fit, has_time_to_change }

// There's one item in `entries` for each cue, which is none if that cue is uncovered.
pub type Plan { pub readonly problem: Problem, pub readonly entries: List<Entry?> }
  claim @entries.size == @problem.cues.size
  claim every i in 0..@entries.size {
    if @entries[i] is some(entry) { entry.cue == @problem.cues[i] and @problem.allows(entry) }
  }
  claim every i in 0..@entries.size {
    every j in 0..@entries.size {
      if i != j and @entries[i] is some(a) and @entries[j] is some(b) {
        clash(a, b, @problem.limits) is none
      }
    }
  }
  claim every player in 0..@problem.players {
    changes_fit(part_in(@entries, player), @problem.limits)
  }

// Takes as much of the proposal as keeps the rules, and fills any gaps from each cue's options.
// Pinned cues go first, and then learned ones, so that nothing else can crowd them out.
pub fn Plan.new(problem: Problem, options: [List<Entry>], proposal: [Entry?]) -> Plan {
  require options.size == problem.cues.size and proposal.size == problem.cues.size
  claim identical(result.problem, problem)

  // A cue is uncovered only if something in the plan is in the way of each of its options, and
  // it's taken from its learner only if something is in the way of each of theirs.
  claim every cue in 0..options.size { result.is_settled(cue, options[cue]) }
  claim every cue in 0..options.size { result.is_with_learner_if_free(cue, options[cue]) }

  var plan = Plan { problem, entries: List.filled(problem.cues.size, none) }
  plan.take_up(proposal, :pinned)
  plan.fill(options, :pinned)
  spec pins = plan
  plan.take_up(proposal, :learned)

  // One that goes back to its learner may make room for another.
  while plan.give_back(options) {
    invariant plan.differs_only_in(pins, :learned)
  }

  spec given_back = plan
  plan.fill(options, :learned)
  spec filled = plan
  plan.take_up(proposal, :other)
  plan.fill(options, :other)
  prove every cue in 0..options.size {
    plan.is_settled(cue, options[cue]) and plan.is_with_learner_if_free(cue, options[cue])
  } by {
    if problem.standing(cue) == :pinned { stays_settled(pins, plan, cue, options[cue]) }
    if problem.standing(cue) == :learned {
      stays_settled(given_back, plan, cue, options[cue])
      stays_settled(filled, plan, cue, options[cue])
    }
  }

  plan
}

fn Plan.suits(self, cue: Size, entry: Entry) -> Bool {
  entry.cue == @problem.cues[cue] and @problem.allows(entry)
}

// The entry could take the place of whatever the cue has now.
fn Plan.fits(self, cue: Size, entry: Entry) -> Bool {
  @suits(cue, entry)
    and not clashes_with_another(@entries, cue, entry, @problem.limits)
    and can_change_with(@entries, cue, entry, @problem)
}

fn clashes_with_another(entries: [Entry?], cue: Size, entry: Entry, limits: Limits) -> Bool {
  any i, held in entries {
    i != cue and held is some(other) and clash(entry, other, limits) is not none
  }
}

fn can_change_with(take entries: List<Entry?>, cue: Size, entry: Entry, problem: Problem) -> Bool {
  entries[cue] = entry
  all_can_change(entries, problem)
}

fn all_can_change(entries: [Entry?], problem: Problem) -> Bool {
  claim result
    == every player in 0..problem.players { changes_fit(part_in(entries, player), problem.limits) }

  every player in 0..problem.players {
    has_time_to_change(part_in(entries, player), problem.limits)
  }
}

// Another cue in the plan clashes with the entry, or with it and some others a stick change
// wouldn't fit. If the cue is pinned, so are those. If it's learned, they're pinned or learned.
pub spec fn Plan.blocks(self, cue: Size, entry: Entry) -> Bool {
  any others: List<Entry?> {
    @includes(others, @problem.standing(cue)) and leave_no_room(others, cue, entry, @problem)
  }
}

spec fn leave_no_room(others: [Entry?], cue: Size, entry: Entry, problem: Problem) -> Bool {
  clashes_with_another(others, cue, entry, problem.limits)
    or not can_change_with(others, cue, entry, problem)
}

spec fn Plan.includes(self, others: [Entry?], up_to: Standing) -> Bool {
  others.size == @entries.size and every i, other in others {
    other is none or (identical(other, @entries[i]) and not @problem.standing(i).comes_after(up_to))
  }
}

spec fn Plan.is_settled(self, cue: Size, choices: [Entry]) -> Bool {
  @entries[cue] is not none or choices.all(entry => not @suits(cue, entry) or @blocks(cue, entry))
}

spec fn Plan.is_with_learner_if_free(self, cue: Size, choices: [Entry]) -> Bool {
  learner = @problem.learner(cue)
  @entries[cue]?.player == learner
    or choices.all(
      entry => entry.player != learner or not @suits(cue, entry) or @blocks(cue, entry)
    )
}

// It's a plan for this problem, and leaves out no option that it has room for.
pub spec fn Plan.is_filled_from(self, problem: Problem, options: [List<Entry>]) -> Bool {
  identical(@problem, problem) and options.size == @entries.size and every cue in 0..options.size {
    @is_settled(cue, options[cue]) and @is_with_learner_if_free(cue, options[cue])
  }
}

// The only change is that some more cues of this standing are covered.
spec fn Plan.extends(self, earlier: Plan, turn: Standing) -> Bool {
  identical(@problem, earlier.problem) and every i in 0..@entries.size {
    identical(@entries[i], earlier.entries[i])
      or (earlier.entries[i] is none and @problem.standing(i) == turn)
  }
}

spec fn Plan.differs_only_in(self, earlier: Plan, turn: Standing) -> Bool {
  identical(@problem, earlier.problem) and every i in 0..@entries.size {
    identical(@entries[i], earlier.entries[i]) or @problem.standing(i) == turn
  }
}

// What was in a cue's way still is, so long as nothing that it gives way to has been taken out.
proof fn stays_settled(earlier: Plan, later: Plan, cue: Size, choices: [Entry]) {
  require identical(later.problem, earlier.problem) and cue < earlier.entries.size
  require every i, was in earlier.entries {
    was is none
      or identical(later.entries[i], was)
      or earlier.problem.standing(i).comes_after(earlier.problem.standing(cue))
  }

  claim if earlier.is_settled(cue, choices) { later.is_settled(cue, choices) }
  claim if earlier.is_with_learner_if_free(cue, choices) {
    later.is_with_learner_if_free(cue, choices)
  }
}

fn Plan.take_up(edit self, proposal: [Entry?], turn: Standing) {
  require proposal.size == @entries.size
  claim @extends(old self, turn)

  for cue, proposed in proposal {
    if @problem.standing(cue) == turn and proposed is some(entry) { @cover(cue, [entry]) }
  }
}

fn Plan.fill(edit self, options: [List<Entry>], turn: Standing) {
  require options.size == @entries.size
  proved require @includes(@entries, turn)
  claim @extends(old self, turn)
  claim every cue in 0..options.size {
    if @problem.standing(cue) == turn { @is_settled(cue, options[cue]) }
  }

  for cue, choices in options {
    invariant @extends(old self, turn)
    invariant every done in 0..cue {
      if @problem.standing(done) == turn { @is_settled(done, options[done]) }
    }

    if @problem.standing(cue) == turn { @cover(cue, choices) }
  }
}

// Gives learned cues to their learners where they fit. Returns whether there were any.
fn Plan.give_back(edit self, options: [List<Entry>]) -> Bool {
  require options.size == @entries.size
  proved require @includes(@entries, :learned)
  claim @differs_only_in(old self, :learned)
  claim result or every cue in 0..options.size {
    if @problem.standing(cue) == :learned { @is_with_learner_if_free(cue, options[cue]) }
  }

  var has_changed = false
  for cue, choices in options {
    invariant @differs_only_in(old self, :learned)
    invariant has_changed or every done in 0..cue {
      if @problem.standing(done) == :learned { @is_with_learner_if_free(done, options[done]) }
    }

    learner = @problem.learner(cue)
    if @problem.standing(cue) != :learned or @entries[cue]?.player == learner { continue }
    chosen =
      choices.find_where(entry => entry.player == learner and @fits(cue, entry)) else continue
    @entries[cue] = choices[chosen]
    has_changed = true
  }

  has_changed
}

// Gives an uncovered cue the first of these entries that fits.
fn Plan.cover(edit self, cue: Size, choices: [Entry]) {
  require cue < @entries.size
  claim identical(@problem, old @problem)
  claim every i, was in old @entries { identical(@entries[i], was) or (i == cue and was is none) }
  claim @entries[cue] is not none
    or choices.all(entry => not @suits(cue, entry) or leave_no_room(@entries, cue, entry, @problem))

  if @entries[cue] is not none { return }
  chosen = choices.find_where(entry => @fits(cue, entry)) else return
  @entries[cue] = choices[chosen]
}

// Returns the positions of the cues that this player has, or for none, those that nobody has.
pub fn Plan.cues_of(self, player: Size?) -> List<Size> { cues_in(@entries, player) }

fn cues_in(entries: [Entry?], player: Size?) -> List<Size> {
  claim every cue in 0..entries.size {
    result.count(listed => listed == cue) == if entries[cue]?.player == player { 1 } else { 0 }
  }

  claim every cue in result { cue < entries.size and entries[cue]?.player == player }
  claim every j in 0..result.size {
    every i in 0..j { result[i] < result[j] }
  }

  var found = List<Size>()
  for cue, entry in entries {
    if entry?.player == player { found.push(cue) }
  }

  found
}

pub fn Plan.uncovered(self) -> List<Size> { @cues_of(none) }

// Returns the positions of the pinned cues that are uncovered, with each half by itself.
pub fn Plan.lost_pins(self) -> List<Size> {
  claim result.size == @uncovered().count(cue => @problem.cues[cue].passage.pin is not none)

  @uncovered().filter(cue => @problem.cues[cue].passage.is_pinned())
}

// Both plans are for the same cues. A pinned passage that was split is one pin, which is lost if
// any of it is. But it's still better to play more of it, if that costs no other pin anything.
pub fn Plan.is_better_for_pins_than(self, other: Plan) -> Bool {
  (mine, theirs) = (@lost_pins(), other.lost_pins())
  @problem.passages_among(mine) < @problem.passages_among(theirs)
    or (mine.size < theirs.size and mine.all(cue => theirs.has(cue)))
}

// Everyone has every passage that they learned.
pub fn Plan.is_as_learned(self) -> Bool {
  every cue, held in @entries {
    @problem.learner(cue) is none or held?.player == @problem.learner(cue)
  }
}

pub fn Plan.plays_on(self, placement: Size) -> Bool {
  claim result == any player in 0..@problem.players {
    @part(player).any(entry => entry.placement == placement)
  }

  cue = @entries.find_where(held => held?.placement == placement) else return false
  spec player = @entries[cue]?.player else 0
  prove @cues_of(player).has(cue)
  prove @part(player).any(entry => entry.placement == placement)
  true
}

pub fn Plan.uncovered_cues(self) -> List<Cue> {
  claim result.size == @uncovered().size
  claim every i, cue in @uncovered() { result[i] == @problem.cues[cue] }

  @uncovered().map(cue => @problem.cues[cue])
}

pub fn Plan.part(self, player: Size) -> List<Entry> {
  claim result.size == @cues_of(player).size
  claim every i, cue in @cues_of(player) { @entries[cue] == some(result[i]) }
  claim is_playable(result, @problem.limits)
  claim if player < @problem.players { changes_fit(result, @problem.limits) }

  part_in(@entries, player)
}

fn part_in(entries: [Entry?], player: Size) -> List<Entry> {
  cues_in(entries, player).map(cue => entries[cue] else panic("a player's cue has an entry"))
}

// One player can play these entries, which are in order.
pub spec fn is_playable(part: [Entry], limits: Limits) -> Bool {
  every j in 0..part.size {
    every i in 0..j {
      part[i].player == part[j].player
        and part[i].cue.start <= part[j].cue.start
        and clash(part[i], part[j], limits) is none
    }
  }
}
