// A player's part as it's acted out: when they change sticks, when they walk, and where they are.
import ./floor { Pace, Spot, walk_time }
import ./plan { Plan, is_playable }
import ./problem { Entry, Grip, Limits, Transition }
import ./readiness { Hand, Readiness, readiness_after, still_follows }
import ./score { Sticks }

pub data Span { start: Int, end: Int }

pub fn Span.has(self, time: Int) -> Bool { @start <= time < @end }
pub fn Span.length(self) -> Int { @end - @start }

// An entry, and what leads up to it. `walk` takes no time if the player is already there.
// `transition` is what's done in the rest just before it, and is none for a first entry. If the
// change doesn't fit there, it's `early`.
pub data Step {
  entry: Entry,
  from: Spot,
  walk: Span,
  change: Span? = none,
  transition: Transition? = none,
  early: EarlyChange? = none,
}

// A free hand's change, which is made while the other is still busy.
pub data EarlyChange { side: Grip, start: Int, transition: Transition }

pub data Route { steps: List<Step> }

// The timeline, the platform and the running parts are all drawn from these.
pub fn routes(plan: Plan) -> List<Route> {
  claim result.size == plan.problem.players
  claim every player, route in result { route.steps.map(step => step.entry) == plan.part(player) }
  claim every route in result {
    route.is_in_order()
      and route.keeps_to(plan.problem.limits.pace)
      and route.changes_in_time(plan.problem.limits)
  }

  claim every route in result { route.changes_standing_still() }

  List.filled_by(plan.problem.players, player => Route(plan, player))
}

spec fn Route.is_in_order(self) -> Bool {
  every i in 1..@steps.size { @steps[i - 1].entry.cue.start <= @steps[i].entry.cue.start }
}

// Each walk leads from the last passage's spot to the next one's at the pace, and fits between the
// passages before it and those after it.
spec fn Route.keeps_to(self, pace: Pace) -> Bool {
  every i, step in @steps {
    step.from == @steps[max(0, i - 1)].entry.spot
      and step.walk.end - step.walk.start == walk_time(step.from, step.entry.spot, pace)
      and (step.from == step.entry.spot or every j, other in @steps {
        if j < i {
          other.entry.cue.end <= step.walk.start
        } else {
          step.walk.end <= other.entry.cue.start
        }
      })
  }
}

spec fn Route.changes_in_time(self, limits: Limits) -> Bool {
  every i, step in @steps {
    step.changes_after(@steps.map(each => each.entry)[..i], limits)
  }
}

// Sticks lie on trays, so no change is made during any walk.
spec fn Route.changes_standing_still(self) -> Bool {
  @steps.all(step => step.changes_clear_of(@steps))
}

spec fn Step.changes_clear_of(self, steps: [Step]) -> Bool {
  if @change is some(change) { is_standing(change.start, change.end, steps) }
}

spec fn is_standing(from: Int, to: Int, steps: [Step]) -> Bool {
  every step in steps {
    step.walk.length() == 0 or step.walk.end <= from or to <= step.walk.start
  }
}

// If a hand last played with other sticks, there's a whole change between then and this entry.
spec fn Step.changes_after(self, earlier: [Entry], limits: Limits) -> Bool {
  every hand in [Grip.left, Grip.right] {
    if @entry.grip.shares_a_hand(hand)
        and earlier.last_where(other => other.grip.shares_a_hand(hand)) is some(last)
        and last.cue.passage.sticks != @entry.cue.passage.sticks {
      @change is some(change)
        and last.cue.end <= change.start
        and change.end == change.start + limits.change_ms * 1000
        and change.end <= @entry.cue.start
    }
  }
}

pub fn Route.new(plan: Plan, player: Size) -> Route {
  require player < plan.problem.players
  claim result.steps.map(step => step.entry) == plan.part(player)
  claim result.keeps_to(plan.problem.limits.pace) and result.changes_in_time(plan.problem.limits)
  claim result.changes_standing_still()

  (part, limits) = (plan.part(player), plan.problem.limits)
  var steps = List<Step>(), readiness = Readiness {}
  for i, entry in part {
    invariant steps.size == i and readiness == readiness_after(part[..i], limits)
    invariant every j in 0..i { steps[j].leads_to(part[j], part[..j], limits) }
    invariant readiness.follows(part[..i], limits) and can_stand_still(readiness, steps, limits)

    (step, next) =
      (step_to(entry, part[..i], readiness, steps, plan), readiness.after(entry, limits))
    proof still_follows(readiness, part[..i], entry, limits)
    proof can_still_stand(readiness, steps, step, limits)
    steps.push(step)
    readiness = next
  }

  Route { steps }
}

spec fn Step.leads_to(self, entry: Entry, earlier: [Entry], limits: Limits) -> Bool {
  identical(@entry, entry)
    and @from == (earlier.last() else entry).spot
    and @walk.end - @walk.start == walk_time(@from, entry.spot, limits.pace)
    and @walk.end <= entry.cue.start
    and (@from == entry.spot or every other in earlier { other.cue.end <= @walk.start })
    and @changes_after(earlier, limits)
}

// The changes so far are clear of the walks, and so is each hand's first chance of another.
spec fn can_stand_still(readiness: Readiness, steps: [Step], limits: Limits) -> Bool {
  steps.all(step => step.walk.end <= readiness.playing_until)
    and steps.all(step => (step.change?.end else 0) <= readiness.playing_until)
    and steps.all(step => step.changes_clear_of(steps))
    and has_a_chance(readiness.left, steps, limits)
    and has_a_chance(readiness.right, steps, limits)
}

spec fn has_a_chance(held: Hand?, steps: [Step], limits: Limits) -> Bool {
  if held is some(hand) {
    is_standing(hand.changed_by - limits.change_ms * 1000, hand.changed_by, steps)
  }
}

// The step's walk comes after all that went before, and is clear of the idle hand's chance.
spec fn Step.keeps_clear(self, readiness: Readiness, taken: [Step], limits: Limits) -> Bool {
  @walk.end <= @entry.cue.start
    and (@change?.end else 0) <= @entry.cue.start
    and @changes_clear_of(taken)
    and (@walk.length() == 0 or max(readiness.playing_until, @change?.end else 0) <= @walk.start)
    and has_a_chance(readiness.after(@entry, limits).idle_hand(@entry), taken + [self], limits)
}

proof fn can_still_stand(readiness: Readiness, taken: [Step], step: Step, limits: Limits) {
  require can_stand_still(readiness, taken, limits) and step.keeps_clear(readiness, taken, limits)
  require taken.all(other => other.walk.end <= step.entry.cue.start)
  claim can_stand_still(readiness.after(step.entry, limits), taken + [step], limits)
}

// `taken` has the steps to the `earlier` entries, which have left the player with this `readiness`.
fn step_to(
  entry: Entry,
  earlier: [Entry],
  readiness: Readiness,
  taken: [Step],
  plan: Plan,
) -> Step {
  spec rules = plan.problem.limits
  proved require is_playable(earlier + [entry], rules) and readiness.can_change_for(entry, rules)
  proved require readiness.follows(earlier, rules) and can_stand_still(readiness, taken, rules)
  claim result.leads_to(entry, earlier, rules)
  claim result.keeps_clear(readiness, taken, rules)

  limits = plan.problem.limits
  from = readiness.spot
    else return Step { entry, from: entry.spot, walk: Span { start: 0, end: 0 } }
  (rested, leave_by) = (readiness.playing_until, readiness.leave_by(entry, limits))
  length = walk_time(from, entry.spot, limits.pace)
  var transition = Transition { walk: length, change: 0, gap: entry.cue.start - rested }
  var change: Span? = none, early: EarlyChange? = none
  if readiness.changed_for(entry) is some(soonest) {
    rest = Transition { ..transition, change: limits.change_time() }
    if rest.spare() >= 0 {
      (transition, change) = (rest, Span { start: rested, end: rested + rest.change })
    } else {
      stop = best_stop(soonest - rest.change, leave_by, taken, entry, rest)
      side = if readiness.hand_changed_for(entry, :left) is none { Grip.right } else { Grip.left }
      early = EarlyChange { side, start: stop.start, transition: stop.transition }
      change = Span { start: stop.start, end: stop.start + rest.change }
      transition.gap = entry.cue.start - max(rested, stop.start + rest.change)
    }
  }

  // A player sets off once either hand could have changed and the way is clear, if there's time.
  hands_ready = max(change?.end else 0, readiness.idle_hand(entry)?.changed_by else 0)
  start = min(max(rested, max(hands_ready, vacated(plan, entry))), leave_by)
  Step { entry, from, walk: Span { start, end: start + length }, change, transition, early }
}

// A time in which the player stands still, and could change sticks.
data Stop { start: Int, transition: Transition }

// A free hand changes at its `first` chance, or on the player's latest spot if that leaves more
// time to spare. `rest` has the change and the walk to the entry.
fn best_stop(first: Int, leave_by: Int, taken: [Step], entry: Entry, rest: Transition) -> Stop {
  claim result.start == first
    or (first < result.start
      and result.start + rest.change <= leave_by
      and taken.all(step => step.walk.length() == 0 or step.walk.end <= result.start))

  walks = taken.filter(step => step.walk.length() != 0 and step.walk.end > first)
  arrival = walks.map(step => step.walk.end).max() else first
  here = Stop { start: arrival, transition: Transition { ..rest, gap: entry.cue.start - arrival } }
  next = walks.first() else return here
  before_it = Transition { ..rest, walk: next.walk.length(), gap: next.entry.cue.start - first }
  is_better_here =
    arrival + rest.change <= leave_by and here.transition.spare() >= before_it.spare()

  if is_better_here { here } else { Stop { start: first, transition: before_it } }
}

// Returns the steps whose early changes come between this line of the part and the one before,
// either before the walk to it or after.
pub fn Route.early_changes(self, line: Size, has_walked: Bool) -> List<Step> {
  if line == 0 { return [] }
  (previous, next) = (@steps[line - 1], @steps[line])
  @steps[line..].filter(step => {
    start = step.early?.start else return false
    previous.entry.cue.start < start <= next.entry.cue.start
      and has_walked == (next.walk.end <= start)
  })
}

// Returns when the entry's instrument and its spot were last in use.
fn vacated(plan: Plan, entry: Entry) -> Int {
  var latest = 0
  for held in plan.entries {
    other = held else continue
    is_in_the_way = other.placement == entry.placement or other.spot == entry.spot
    if is_in_the_way and other.cue.end <= entry.cue.start { latest = max(latest, other.cue.end) }
  }

  latest
}

pub type Activity =
  | playing(List<Entry>)
  | walking(Step)
  | changing(Entry)
  | waiting(Entry)
  | finished

pub fn Route.activity_at(self, time: Int) -> Activity {
  sounding = @sounding_at(time)
  if not sounding.is_empty() { return :playing(sounding) }
  if @steps.first_where(step => step.walk.has(time)) is some(step) { return :walking(step) }
  if @change_at(time) is some(entry) { return :changing(entry) }
  next = @steps.first_where(step => step.entry.cue.start > time) else return :finished
  :waiting(next.entry)
}

pub fn Route.sounding_at(self, time: Int) -> List<Entry> {
  @steps.filter(step => step.entry.cue.is_sounding(time)).map(step => step.entry)
}

// Returns the entry whose sticks are being picked up.
pub fn Route.change_at(self, time: Int) -> Entry? {
  @steps.first_where(step => step.change?.has(time) else false)?.entry
}

// Returns none for a player who has nothing to play.
pub fn Route.position_at(self, time: Int) -> (F64, F64)? {
  step = @steps.last_where(step => step.walk.length() > 0 and step.walk.start <= time) else {
    first = try @steps.first()
    return (F64(first.from.x), F64(first.from.y))
  }

  done = min(1.0, F64(time - step.walk.start) / F64(step.walk.length()))
  (from, to) = (step.from, step.entry.spot)
  (F64(from.x) + F64(to.x - from.x) * done, F64(from.y) + F64(to.y - from.y) * done)
}

// A hand begins the piece with the first sticks that it will need.
pub fn Route.sticks_at(self, time: Int, hand: Grip) -> Sticks? {
  var held: Sticks? = none
  for step in @steps {
    if not step.entry.grip.shares_a_hand(hand) { continue }
    if held is not none and step.change is some(change) and time < change.end { break }
    held = step.entry.cue.passage.sticks
  }

  held
}
