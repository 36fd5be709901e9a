// A plan says who plays each cue. The search only proposes one. Nothing gets into a Plan without
// passing the checks here, and promises.stet proves what follows from them.
import ./problem { Cue, Entry, Limits, Problem, clash }
import ./readiness { changes_fit, has_time_to_change }

// There's one item in `entries` for each cue, which is none if that cue is uncovered.
pub type Plan { pub readonly problem: Problem, pub readonly entries: List<Entry?> }
  claim @entries.size == @problem.cues.size
  claim every i in 0..@entries.size {
    if @entries[i] is some(entry) { entry.cue == @problem.cues[i] and @problem.allows(entry) }
  }
  claim every i in 0..@entries.size {
    every j in 0..@entries.size {
      if i != j and @entries[i] is some(a) and @entries[j] is some(b) {
        clash(a, b, @problem.limits) is none
      }
    }
  }
  claim every player in 0..@problem.players {
    changes_fit(part_in(@entries, player), @problem.limits)
  }

// Takes as much of the proposal as keeps the rules, and fills any gaps from each cue's options.
// Pinned cues go first, so that nothing else can crowd them out.
pub fn Plan.new(problem: Problem, options: [List<Entry>], proposal: [Entry?]) -> Plan {
  require options.size == problem.cues.size and proposal.size == problem.cues.size
  claim result.problem == problem

  // A cue is uncovered only if something in the plan is in the way of each of its options. If it's
  // pinned, that's other pins.
  claim every cue in 0..options.size { result.is_settled(cue, options[cue]) }

  var plan = Plan { problem, entries: List.filled(problem.cues.size, none) }
  plan.settle(options, proposal, pinned: true)
  plan.settle(options, proposal, pinned: false)
  plan
}

fn is_pinned(problem: Problem, cue: Size) -> Bool { problem.cues[cue].passage.pin is not none }

fn Plan.suits(self, cue: Size, entry: Entry) -> Bool {
  entry.cue == @problem.cues[cue] and @problem.allows(entry)
}

fn Plan.fits(self, cue: Size, entry: Entry) -> Bool {
  @suits(cue, entry)
    and not @entries.any(
      held => held is some(other) and clash(entry, other, @problem.limits) is not none
    )
    and can_change_with(@entries, cue, entry, @problem)
}

fn can_change_with(take entries: List<Entry?>, cue: Size, entry: Entry, problem: Problem) -> Bool {
  entries[cue] = entry
  all_can_change(entries, problem)
}

fn all_can_change(entries: [Entry?], problem: Problem) -> Bool {
  claim result
    == every player in 0..problem.players { changes_fit(part_in(entries, player), problem.limits) }

  every player in 0..problem.players {
    has_time_to_change(part_in(entries, player), problem.limits)
  }
}

// Something in the plan clashes with the entry, or with it and some others a stick change wouldn't
// fit. If the cue is pinned, so are those.
pub spec fn Plan.blocks(self, cue: Size, entry: Entry) -> Bool {
  any others: List<Entry?> {
    @includes(others, is_pinned(@problem, cue)) and leave_no_room(others, cue, entry, @problem)
  }
}

spec fn leave_no_room(others: [Entry?], cue: Size, entry: Entry, problem: Problem) -> Bool {
  others.any(held => held is some(other) and clash(entry, other, problem.limits) is not none)
    or not can_change_with(others, cue, entry, problem)
}

spec fn Plan.includes(self, others: [Entry?], only_pinned: Bool) -> Bool {
  others.size == @entries.size and every i, other in others {
    other is none or (identical(other, @entries[i]) and (is_pinned(@problem, i) or not only_pinned))
  }
}

spec fn Plan.is_settled(self, cue: Size, choices: [Entry]) -> Bool {
  @entries[cue] is not none or choices.all(entry => not @suits(cue, entry) or @blocks(cue, entry))
}

// The only change is that some more cues are covered, all of them pinned or else all unpinned.
spec fn Plan.extends(self, earlier: Plan, pinned: Bool) -> Bool {
  identical(@problem, earlier.problem) and every i in 0..@entries.size {
    identical(@entries[i], earlier.entries[i])
      or (earlier.entries[i] is none and is_pinned(@problem, i) == pinned)
  }
}

// Covers the cues that are pinned, or else those that aren't.
fn Plan.settle(edit self, options: [List<Entry>], proposal: [Entry?], pinned: Bool) {
  require options.size == @entries.size and proposal.size == @entries.size
  proved require @includes(@entries, pinned)
  claim @extends(old self, pinned)
  claim every cue in 0..options.size {
    if is_pinned(@problem, cue) == pinned { @is_settled(cue, options[cue]) }
  }

  for cue, proposed in proposal {
    if is_pinned(@problem, cue) == pinned and proposed is some(entry) { @cover(cue, [entry]) }
  }

  for cue, choices in options {
    invariant @extends(old self, pinned)
    invariant every done in 0..cue {
      if is_pinned(@problem, done) == pinned { @is_settled(done, options[done]) }
    }

    if is_pinned(@problem, cue) == pinned { @cover(cue, choices) }
  }
}

// Gives an uncovered cue the first of these entries that fits.
fn Plan.cover(edit self, cue: Size, choices: [Entry]) {
  require cue < @entries.size
  claim identical(@problem, old @problem)
  claim every i, was in old @entries { identical(@entries[i], was) or (i == cue and was is none) }
  claim @entries[cue] is not none
    or choices.all(entry => not @suits(cue, entry) or leave_no_room(@entries, cue, entry, @problem))

  if @entries[cue] is not none { return }
  chosen = choices.find_where(entry => @fits(cue, entry)) else return
  @entries[cue] = choices[chosen]
}

// Returns the positions of the cues that this player has, or for none, those that nobody has.
pub fn Plan.cues_of(self, player: Size?) -> List<Size> { cues_in(@entries, player) }

fn cues_in(entries: [Entry?], player: Size?) -> List<Size> {
  claim every cue in 0..entries.size {
    result.count(listed => listed == cue) == if entries[cue]?.player == player { 1 } else { 0 }
  }

  claim every cue in result { cue < entries.size and entries[cue]?.player == player }
  claim every j in 0..result.size {
    every i in 0..j { result[i] < result[j] }
  }

  var found = List<Size>()
  for cue, entry in entries {
    if entry?.player == player { found.push(cue) }
  }

  found
}

pub fn Plan.uncovered(self) -> List<Size> { @cues_of(none) }

pub fn Plan.pins_lost(self) -> Size { @uncovered().count(cue => is_pinned(@problem, cue)) }

pub fn Plan.plays_on(self, placement: Size) -> Bool {
  claim result == any player in 0..@problem.players {
    @part(player).any(entry => entry.placement == placement)
  }

  cue = @entries.find_where(held => held?.placement == placement) else return false
  spec player = @entries[cue]?.player else 0
  prove @cues_of(player).has(cue)
  prove @part(player).any(entry => entry.placement == placement)
  true
}

pub fn Plan.uncovered_cues(self) -> List<Cue> {
  claim result.size == @uncovered().size
  claim every i, cue in @uncovered() { result[i] == @problem.cues[cue] }

  @uncovered().map(cue => @problem.cues[cue])
}

pub fn Plan.part(self, player: Size) -> List<Entry> {
  claim result.size == @cues_of(player).size
  claim every i, cue in @cues_of(player) { @entries[cue] == some(result[i]) }
  claim is_playable(result, @problem.limits)
  claim if player < @problem.players { changes_fit(result, @problem.limits) }

  part_in(@entries, player)
}

fn part_in(entries: [Entry?], player: Size) -> List<Entry> {
  cues_in(entries, player).map(cue => entries[cue] else panic("a player's cue has an entry"))
}

// One player can play these entries, which are in order.
pub spec fn is_playable(part: [Entry], limits: Limits) -> Bool {
  every j in 0..part.size {
    every i in 0..j {
      part[i].player == part[j].player
        and part[i].cue.start <= part[j].cue.start
        and clash(part[i], part[j], limits) is none
    }
  }
}
