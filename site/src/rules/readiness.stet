// Whether a player gets to stand still for each change of sticks. `clash` weighs two passages at a
// time, so it can't see that a detour for one hand may leave the other no time to change.
import ./floor { Spot, walk_time }
import ./plan { is_playable }
import ./problem { Entry, Grip, Limits }
import ./score { Sticks }

// `changed_by` is the soonest that the hand could hold other sticks, if the player stays put.
pub data Hand { sticks: Sticks, changed_by: Int }

// A player, partway through their part. A hand that hasn't played is none, and is ready for
// anything.
pub data Readiness {
  spot: Spot? = none,
  playing_until: Int = 0,
  left: Hand? = none,
  right: Hand? = none,
}

pub fn Readiness.hand(self, side: Grip) -> Hand? {
  if side == :left { @left } else { @right }
}

fn Readiness.walk_to(self, entry: Entry, limits: Limits) -> Int {
  walk_time(@spot else entry.spot, entry.spot, limits.pace)
}

// Returns the soonest that the entry's hands could hold its sticks, or none if they already do.
pub fn Readiness.changed_for(self, entry: Entry) -> Int? {
  (left, right) = (@hand_changed_for(entry, :left), @hand_changed_for(entry, :right))
  if left is some(one) and right is some(other) { return max(one, other) }
  if left is none { right } else { left }
}

pub fn Readiness.hand_changed_for(self, entry: Entry, side: Grip) -> Int? {
  hand = try @hand(side)
  is_wrong = entry.grip.shares_a_hand(side) and hand.sticks != entry.cue.passage.sticks
  if is_wrong { hand.changed_by } else { none }
}

// A change is never quicker after a walk than before it, so the walk comes last.
pub fn Readiness.can_change_for(self, entry: Entry, limits: Limits) -> Bool {
  changed_by = @changed_for(entry) else return true
  changed_by + @walk_to(entry, limits) <= entry.cue.start
}

// The hand that an entry leaves free.
pub fn Readiness.idle_hand(self, entry: Entry) -> Hand? {
  if entry.grip == :left { @right } else if entry.grip == :right { @left } else { none }
}

// The idle hand can't change before the walk to this entry, so it has to wait until after.
fn Readiness.is_hurried(self, entry: Entry, limits: Limits) -> Bool {
  walk = @walk_to(entry, limits)
  walk > 0 and @idle_hand(entry) is some(idle) and idle.changed_by + walk > entry.cue.start
}

// Returns the latest time to set off for the entry. In a hurry that's as soon as the player can,
// which leaves the idle hand the longest at the other end.
pub fn Readiness.leave_by(self, entry: Entry, limits: Limits) -> Int {
  if @is_hurried(entry, limits) { return max(@playing_until, @changed_for(entry) else 0) }
  entry.cue.start - @walk_to(entry, limits)
}

pub fn Readiness.after(self, entry: Entry, limits: Limits) -> Readiness {
  change = limits.change_time()
  busy = Hand { sticks: entry.cue.passage.sticks, changed_by: entry.cue.end + change }
  var idle = @idle_hand(entry)
  if @is_hurried(entry, limits) and edit idle is some(hand) {
    hand.changed_by = @leave_by(entry, limits) + @walk_to(entry, limits) + change
  }

  Readiness {
    spot: entry.spot,
    playing_until: max(@playing_until, entry.cue.end),
    left: if entry.grip == :right { idle } else { busy },
    right: if entry.grip == :left { idle } else { busy },
  }
}

pub spec fn readiness_after(part: [Entry], limits: Limits) -> Readiness {
  last = part.last() else return Readiness {}
  readiness_after(part[..part.size - 1], limits).after(last, limits)
}

pub spec fn changes_fit(part: [Entry], limits: Limits) -> Bool {
  every i, entry in part {
    readiness_after(part[..i], limits).can_change_for(entry, limits)
  }
}

// `part` has one player's entries, in order.
pub fn has_time_to_change(part: [Entry], limits: Limits) -> Bool {
  claim result == changes_fit(part, limits)

  var readiness = Readiness {}
  for i, entry in part {
    invariant readiness == readiness_after(part[..i], limits)

    if not readiness.can_change_for(entry, limits) { return false }
    readiness = readiness.after(entry, limits)
  }

  true
}

// What a readiness says about the entries that led to it.
pub spec fn Readiness.follows(self, part: [Entry], limits: Limits) -> Bool {
  @spot == part.last()?.spot
    and part.all(entry => entry.cue.end <= @playing_until)
    and (@playing_until == 0 or part.any(entry => entry.cue.end == @playing_until))
    and @hand_follows(:left, part, limits)
    and @hand_follows(:right, part, limits)
}

spec fn Readiness.hand_follows(self, side: Grip, part: [Entry], limits: Limits) -> Bool {
  last = part.last_where(entry => entry.grip.shares_a_hand(side)) else return @hand(side) is none
  @hand(side) is some(hand)
    and hand.sticks == last.cue.passage.sticks
    and last.cue.end <= hand.changed_by - limits.change_ms * 1000 <= @playing_until
}

pub proof fn still_follows(readiness: Readiness, part: [Entry], entry: Entry, limits: Limits) {
  require readiness.follows(part, limits) and readiness.can_change_for(entry, limits)
  require is_playable(part + [entry], limits) and readiness.after(entry, limits) returns _
  claim readiness.after(entry, limits).follows(part + [entry], limits)

  prove readiness.walk_to(entry, limits) == 0
    or readiness.playing_until + readiness.walk_to(entry, limits) <= entry.cue.start
  prove readiness.after(entry, limits).hand_follows(:left, part + [entry], limits)
  prove readiness.after(entry, limits).hand_follows(:right, part + [entry], limits)
}
