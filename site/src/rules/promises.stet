// What a stage manager can count on, in any plan at all. These are worded from the players' side,
// and don't use the functions that enforce them.
import ./floor { Pace, Spot, distance, squared_distance, walk_time }
import ./plan { Plan }

// A passage is once in one player's part, or else once in the list of what's uncovered.
pub proof fn listed_exactly_once(plan: Plan, cue: Size, player: Size) {
  require cue < plan.problem.cues.size

  spec in_part = plan.cues_of(player).count(listed => listed == cue)
  spec in_uncovered = plan.uncovered().count(listed => listed == cue)

  claim match plan.entries[cue] {
    some(entry) => entry.player < plan.problem.players
      and in_uncovered == 0
      and in_part == if player == entry.player { 1 } else { 0 }
    none => in_uncovered == 1 and in_part == 0
  }
}

spec fn is_playing(plan: Plan, player: Size, cue: Size, time: Int) -> Bool {
  cue < plan.entries.size
    and plan.entries[cue]?.player == some(player)
    and plan.problem.cues[cue].start <= time < plan.problem.cues[cue].end
}

// Whoever has two passages at once needs only one hand for each, and has no third.
pub proof fn two_hands_are_enough(plan: Plan, player: Size, time: Int, a: Size, b: Size, c: Size) {
  require a != b and is_playing(plan, player, a, time) and is_playing(plan, player, b, time)

  claim plan.problem.cues[a].passage.hands + plan.problem.cues[b].passage.hands <= 2
  claim c == a or c == b or not is_playing(plan, player, c, time)
}

// Between any two moments of playing, the distance is at most the pace times the time. Both sides
// are squared, which leaves no rounding in the claim.
pub proof fn nobody_outruns_the_pace(
  plan: Plan,
  player: Size,
  a: Size,
  b: Size,
  then: Int,
  now: Int,
) {
  require then <= now and is_playing(plan, player, a, then) and is_playing(plan, player, b, now)

  claim if plan.entries[a] is some(from) and plan.entries[b] is some(to) {
    (across, down) = (to.spot.x - from.spot.x, to.spot.y - from.spot.y)
    range = plan.problem.limits.pace * (now - then)
    (across * across + down * down) * 1_000_000 * 1_000_000 <= range * range
  }

  if plan.entries[a] is some(from) and plan.entries[b] is some(to) {
    time_is_enough(from.spot, to.spot, plan.problem.limits.pace, now - then)
  }
}

proof fn time_is_enough(from: Spot, to: Spot, pace: Pace, time: Int) {
  require time >= walk_time(from, to, pace)
  claim squared_distance(from, to) * 1_000_000 * 1_000_000 <= (pace * time) * (pace * time)

  squares_keep_order(distance(from, to) * 1_000_000, pace * time)
}

proof fn squares_keep_order(small: Int, large: Int) {
  require 0 <= small <= large
  claim small * small <= large * large
}

// If two passages need more than two hands between them, different sticks get their time.
pub proof fn sticks_are_changed_in_time(
  plan: Plan,
  player: Size,
  a: Size,
  b: Size,
  then: Int,
  now: Int,
) {
  require then <= now and is_playing(plan, player, a, then) and is_playing(plan, player, b, now)

  spec first = plan.problem.cues[a].passage
  spec next = plan.problem.cues[b].passage

  claim if first.sticks != next.sticks and first.hands + next.hands > 2 {
    now - then >= plan.problem.limits.change_ms * 1000
  }
}

pub proof fn pins_are_kept(plan: Plan, cue: Size) {
  require cue < plan.problem.cues.size

  claim if plan.problem.cues[cue].passage.pin is some(pinned) and plan.entries[cue] is some(entry) {
    entry.player == pinned
  }
}
