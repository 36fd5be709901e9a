// What a stage manager can count on, in any plan at all. These are worded from the players' side,
// and don't use the functions that enforce them, apart from `distance`.
import ./floor { Pace, Spot, distance, squared_distance, walk_time }
import ./plan { Plan }
import ./problem { Cue, Entry, Grip, Limits, Problem, clash }
import ./route { Route, routes }
import ./score { Passage }
import ./tour { Tour }

// A passage is once in one player's part, or else once in the list of what's uncovered.
pub proof fn listed_exactly_once(plan: Plan, cue: Size, player: Size) {
  require cue < plan.problem.cues.size

  spec in_part = plan.cues_of(player).count(listed => listed == cue)
  spec in_uncovered = plan.uncovered().count(listed => listed == cue)

  claim match plan.entries[cue] {
    some(entry) => entry.player < plan.problem.players
      and in_uncovered == 0
      and in_part == if player == entry.player { 1 } else { 0 }
    none => in_uncovered == 1 and in_part == 0
  }
}

// What the timeline and the running parts are drawn from.
pub data Shown { routes: List<Route>, uncovered: List<Cue> }

spec fn Shown.is_of(self, plan: Plan) -> Bool {
  routes(plan) returns _
    and plan.uncovered_cues() returns _
    and identical(@routes, routes(plan))
    and identical(@uncovered, plan.uncovered_cues())
}

// The passage on one line of a player's route, or for none, of the list of what's uncovered.
spec fn Shown.passage_at(self, player: Size?, line: Size) -> Passage? {
  match player {
    some(who) => (try @routes.get(who)).steps.get(line)?.entry.cue.passage
    none => @uncovered.get(line)?.passage
  }
}

proof fn lines_are_cues(plan: Plan, shown: Shown, player: Size?, line: Size) {
  require shown.is_of(plan)
  claim shown.passage_at(player, line)
    == plan.cues_of(player).get(line).map(cue => plan.problem.cues[cue].passage)
}

// Each passage that was entered is on some line.
pub proof fn every_passage_is_shown(tour: Tour, plan: Plan, shown: Shown, passage: Passage) {
  require plan.problem == tour.problem() and shown.is_of(plan) and tour.passages.has(passage)
  claim any player: Size? {
    any line: Size { shown.passage_at(player, line) == passage }
  }

  if plan.problem.cues.find_where(cue => cue.passage == passage) is some(cue) {
    player = plan.entries[cue]?.player
    if plan.cues_of(player).find(cue) is some(line) { lines_are_cues(plan, shown, player, line) }
  }
}

// Each line has a passage that was entered, and no other line has it.
pub proof fn no_passage_is_shown_twice(
  tour: Tour,
  plan: Plan,
  shown: Shown,
  one: Size?,
  line: Size,
  other: Size?,
  other_line: Size,
) {
  require plan.problem == tour.problem() and shown.is_of(plan)

  claim if shown.passage_at(one, line) is some(passage) {
    tour.passages.has(passage)
      and (shown.passage_at(other, other_line)?.id != passage.id
        or (one == other and line == other_line))
  }

  lines_are_cues(plan, shown, one, line)
  lines_are_cues(plan, shown, other, other_line)
}

spec fn is_playing(plan: Plan, player: Size, cue: Size, time: Int) -> Bool {
  cue < plan.entries.size
    and plan.entries[cue]?.player == some(player)
    and plan.problem.cues[cue].start <= time < plan.problem.cues[cue].end
}

// Whoever has two passages at once needs only one hand for each, and has no third.
pub proof fn two_hands_are_enough(plan: Plan, player: Size, time: Int, a: Size, b: Size, c: Size) {
  require a != b and is_playing(plan, player, a, time) and is_playing(plan, player, b, time)

  claim plan.problem.cues[a].passage.hands + plan.problem.cues[b].passage.hands <= 2
  claim c == a or c == b or not is_playing(plan, player, c, time)
}

// Between any two moments of playing, the distance is at most the pace times the time. Both sides
// are squared, which leaves no rounding in the claim.
pub proof fn nobody_outruns_the_pace(
  plan: Plan,
  player: Size,
  a: Size,
  b: Size,
  then: Int,
  now: Int,
) {
  require then <= now and is_playing(plan, player, a, then) and is_playing(plan, player, b, now)

  claim if plan.entries[a] is some(from) and plan.entries[b] is some(to) {
    (across, down) = (to.spot.x - from.spot.x, to.spot.y - from.spot.y)
    range = plan.problem.limits.pace * (now - then)
    (across * across + down * down) * 1_000_000 * 1_000_000 <= range * range
  }

  if plan.entries[a] is some(from) and plan.entries[b] is some(to) {
    time_is_enough(from.spot, to.spot, plan.problem.limits.pace, now - then)
  }
}

proof fn time_is_enough(from: Spot, to: Spot, pace: Pace, time: Int) {
  require time >= walk_time(from, to, pace)
  claim squared_distance(from, to) * 1_000_000 * 1_000_000 <= (pace * time) * (pace * time)

  squares_keep_order(distance(from, to) * 1_000_000, pace * time)
}

proof fn squares_keep_order(small: Int, large: Int) {
  require 0 <= small <= large
  claim small * small <= large * large
}

spec fn uses(entry: Entry, hand: Grip) -> Bool { entry.grip == hand or entry.grip == :both }

// A passage gets as many hands as it needs, and no hand plays two at once.
pub proof fn each_hand_has_one_job(plan: Plan, player: Size, time: Int, a: Size, b: Size) {
  require is_playing(plan, player, a, time) and is_playing(plan, player, b, time)

  claim if plan.entries[a] is some(one) and plan.entries[b] is some(other) {
    (one.grip == :both) == (plan.problem.cues[a].passage.hands == 2)
      and (a == b or not share_a_hand(one, other))
  }
}

spec fn share_a_hand(a: Entry, b: Entry) -> Bool {
  (uses(a, :left) and uses(b, :left)) or (uses(a, :right) and uses(b, :right))
}

// A hand that needs different sticks gets the changing time, on top of the time to walk straight
// from the one passage to the other. That holds for one-handed passages too.
pub proof fn each_hand_changes_in_time(
  plan: Plan,
  player: Size,
  a: Size,
  b: Size,
  then: Int,
  now: Int,
) {
  require then <= now and is_playing(plan, player, a, then) and is_playing(plan, player, b, now)

  spec limits = plan.problem.limits
  spec sticks_differ = plan.problem.cues[a].passage.sticks != plan.problem.cues[b].passage.sticks

  claim if plan.entries[a] is some(from) and plan.entries[b] is some(to) {
    if sticks_differ and share_a_hand(from, to) {
      (now - then - limits.change_ms * 1000) * limits.pace
        >= distance(from.spot, to.spot) * 1_000_000
    }
  }
}

// A passage is played on the instrument that it names, in tonight's hall and within reach.
pub proof fn instruments_are_in_reach(plan: Plan, cue: Size) {
  require cue < plan.problem.cues.size

  claim if plan.entries[cue] is some(entry) {
    plan.problem.hall.placements.get(entry.placement) is some(placed)
      and placed.instrument == plan.problem.cues[cue].passage.instrument
      and is_within(entry.spot, placed.spot, plan.problem.limits.reach)
  }
}

spec fn is_within(a: Spot, b: Spot, reach: Int) -> Bool {
  (a.x - b.x) * (a.x - b.x) + (a.y - b.y) * (a.y - b.y) <= reach * reach
}

// One player's two passages are played from one spot. Two players have an instrument and a spot
// each.
pub proof fn players_have_their_own_places(
  plan: Plan,
  one: Size,
  other: Size,
  time: Int,
  a: Size,
  b: Size,
) {
  require is_playing(plan, one, a, time) and is_playing(plan, other, b, time)

  claim if plan.entries[a] is some(first) and plan.entries[b] is some(second) {
    if one == other {
      first.spot == second.spot
    } else {
      first.spot != second.spot and first.placement != second.placement
    }
  }
}

// Rules that refused everything would keep the promises above. These two say that they refuse
// nothing else.
pub proof fn what_is_in_reach_is_allowed(problem: Problem, entry: Entry) {
  spec passage = entry.cue.passage

  claim if problem.hall.placements.get(entry.placement) is some(placed)
      and placed.instrument == passage.instrument
      and is_within(entry.spot, placed.spot, problem.limits.reach)
      and (entry.grip == :both) == (passage.hands == 2)
      and entry.player < problem.players
      and (passage.pin is none or passage.pin == some(entry.player)) {
    problem.allows(entry)
  }
}

pub proof fn nothing_clashes_without_cause(a: Entry, b: Entry, limits: Limits) {
  require a.cue.start <= b.cue.start

  spec rest = b.cue.start - a.cue.end
  spec must_change = share_a_hand(a, b) and a.cue.passage.sticks != b.cue.passage.sticks
  spec walking_time = if must_change { rest - limits.change_ms * 1000 } else { rest }
  spec can_be_done = if a.player != b.player {
    rest >= 0 or (a.placement != b.placement and a.spot != b.spot)
  } else if rest < 0 {
    a.spot == b.spot and not share_a_hand(a, b)
  } else {
    walking_time * limits.pace >= distance(a.spot, b.spot) * 1_000_000
  }

  claim if can_be_done { clash(a, b, limits) is none and clash(b, a, limits) is none }
}

pub proof fn pins_are_kept(plan: Plan, cue: Size) {
  require cue < plan.problem.cues.size

  claim if plan.problem.cues[cue].passage.pin is some(pinned) and plan.entries[cue] is some(entry) {
    entry.player == pinned
  }
}
