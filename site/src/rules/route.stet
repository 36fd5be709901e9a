// A player's part as it's acted out: when they change sticks, when they walk, and where they are.
import ./floor { Pace, Spot, walk_time }
import ./plan { Plan, is_playable }
import ./problem { Entry, Grip, Limits, Transition }
import ./score { Sticks }

pub data Span { start: Int, end: Int }

pub fn Span.has(self, time: Int) -> Bool { @start <= time < @end }
pub fn Span.length(self) -> Int { @end - @start }

// An entry, and what leads up to it. `walk` takes no time if the player is already there.
// `transition` is the one with the least time to spare, and is none for a first entry. It's short
// of time only if a free hand has to change sticks while the player walks.
pub data Step { entry: Entry, from: Spot, walk: Span, change: Span?, transition: Transition? }

pub data Route { steps: List<Step> }

// The timeline, the platform and the running parts are all drawn from these.
pub fn routes(plan: Plan) -> List<Route> {
  claim result.size == plan.problem.players
  claim every player, route in result { route.steps.map(step => step.entry) == plan.part(player) }
  claim every route in result {
    route.is_in_order()
      and route.keeps_to(plan.problem.limits.pace)
      and route.changes_in_time(plan.problem.limits)
  }

  claim every route in result { route.changes_standing_still() }

  List.filled_by(plan.problem.players, player => Route(plan, player))
}

spec fn Route.is_in_order(self) -> Bool {
  every i in 1..@steps.size { @steps[i - 1].entry.cue.start <= @steps[i].entry.cue.start }
}

// Each walk leads from the last passage's spot to the next one's at the pace, and fits between the
// passages before it and those after it.
spec fn Route.keeps_to(self, pace: Pace) -> Bool {
  every i, step in @steps {
    step.from == @steps[max(0, i - 1)].entry.spot
      and step.walk.end - step.walk.start == walk_time(step.from, step.entry.spot, pace)
      and (step.from == step.entry.spot or every j, other in @steps {
        if j < i {
          other.entry.cue.end <= step.walk.start
        } else {
          step.walk.end <= other.entry.cue.start
        }
      })
  }
}

spec fn Route.changes_in_time(self, limits: Limits) -> Bool {
  every i, step in @steps {
    step.changes_after(@steps.map(each => each.entry)[..i], limits)
  }
}

// Sticks lie on trays, so no change is made during any walk.
spec fn Route.changes_standing_still(self) -> Bool {
  every step in @steps {
    if step.change is some(change) { is_standing(change, @steps) }
  }
}

spec fn is_standing(during: Span, steps: [Step]) -> Bool {
  every step in steps {
    step.walk.length() == 0 or step.walk.end <= during.start or during.end <= step.walk.start
  }
}

// If a hand last played with other sticks, there's a whole change between then and this entry.
spec fn Step.changes_after(self, earlier: [Entry], limits: Limits) -> Bool {
  every hand in [Grip.left, Grip.right] {
    if @entry.grip.shares_a_hand(hand)
        and earlier.last_where(other => other.grip.shares_a_hand(hand)) is some(last)
        and last.cue.passage.sticks != @entry.cue.passage.sticks {
      @change is some(change)
        and last.cue.end <= change.start
        and change.end == change.start + limits.change_ms * 1000
        and change.end <= @entry.cue.start
    }
  }
}

pub fn Route.new(plan: Plan, player: Size) -> Route {
  claim result.steps.map(step => step.entry) == plan.part(player)
  claim result.keeps_to(plan.problem.limits.pace) and result.changes_in_time(plan.problem.limits)

  part = plan.part(player)
  var steps = List<Step>()
  for i, entry in part {
    invariant steps.size == i
    invariant every j in 0..i { steps[j].leads_to(part[j], part[..j], plan.problem.limits) }

    steps.push(step_to(entry, part[..i], steps, plan))
  }

  Route { steps }
}

spec fn Step.leads_to(self, entry: Entry, earlier: [Entry], limits: Limits) -> Bool {
  identical(@entry, entry)
    and @from == (earlier.last() else entry).spot
    and @walk.end - @walk.start == walk_time(@from, entry.spot, limits.pace)
    and @walk.end <= entry.cue.start
    and (@from == entry.spot or every other in earlier { other.cue.end <= @walk.start })
    and @changes_after(earlier, limits)
}

// `taken` has the steps to the `earlier` entries.
fn step_to(entry: Entry, earlier: [Entry], taken: [Step], plan: Plan) -> Step {
  proved require is_playable(earlier + [entry], plan.problem.limits)
  claim result.leads_to(entry, earlier, plan.problem.limits)

  limits = plan.problem.limits
  previous = earlier.max_by(other => other.cue.end) else return Step {
    entry,
    from: entry.spot,
    walk: Span { start: 0, end: 0 },
    change: none,
    transition: none,
  }

  var transition = Transition(previous, entry, limits)
  var change: Span? = none
  if last_with_other_sticks(entry, earlier) is some(other) {
    var stop = Stop { start: previous.cue.end, transition }
    stop.transition.change = limits.change_time()
    if stop.transition.spare() >= 0 {
      transition = stop.transition
    } else {
      // The rest is too short, so the hand that's free changes while the other is still playing.
      stop = best_stop(other.cue.end, taken, entry.cue.start, stop.transition)
      transition = tighter(transition, stop.transition)
    }

    start = min(stop.start, entry.cue.start - limits.change_time())
    change = Span { start, end: start + limits.change_time() }
  }

  ready = max(previous.cue.end, max(change?.end else 0, vacated(plan, entry)))
  walk = time_walk(previous.spot, entry, ready, limits.pace)
  Step { entry, from: previous.spot, walk, change, transition }
}

// A time in which the player stands still, and could change sticks.
data Stop { start: Int, transition: Transition }

// Finds the stop with the most time to spare. The last one also has to hold `rest`'s walk.
fn best_stop(from: Int, taken: [Step], until: Int, rest: Transition) -> Stop {
  claim result.start >= from

  var stops = List<Stop>(), start = from
  for step in taken {
    if step.walk.length() > 0 and step.walk.start >= start {
      stops.push(Stop {
        start,
        transition: Transition { ..rest, walk: 0, gap: step.walk.start - start },
      })

      start = step.walk.end
    }
  }

  stops.push(Stop { start, transition: Transition { ..rest, gap: until - start } })
  stops.max_by(stop => stop.transition.spare()) else panic("there's always the last")
}

fn tighter(walking: Transition, changing: Transition) -> Transition {
  if walking.walk > 0 and walking.spare() < changing.spare() { walking } else { changing }
}

// Finds the last entry that leaves the wrong sticks in a hand that this one needs.
fn last_with_other_sticks(entry: Entry, earlier: [Entry]) -> Entry? {
  var found = List<Entry>()
  for hand in [Grip.left, Grip.right] {
    if not entry.grip.shares_a_hand(hand) { continue }
    last = earlier.last_where(other => other.grip.shares_a_hand(hand)) else continue
    if last.cue.passage.sticks != entry.cue.passage.sticks { found.push(last) }
  }

  found.max_by(other => other.cue.end)
}

// Returns when the entry's instrument and its spot were last in use.
fn vacated(plan: Plan, entry: Entry) -> Int {
  var latest = 0
  for held in plan.entries {
    other = held else continue
    is_in_the_way = other.placement == entry.placement or other.spot == entry.spot
    if is_in_the_way and other.cue.end <= entry.cue.start { latest = max(latest, other.cue.end) }
  }

  latest
}

// A player sets off when everything is ready, or sooner if that would make them late.
fn time_walk(from: Spot, entry: Entry, ready: Int, pace: Pace) -> Span {
  claim result.end <= entry.cue.start
    and result.end - result.start == walk_time(from, entry.spot, pace)

  length = walk_time(from, entry.spot, pace)
  start = min(ready, entry.cue.start - length)
  Span { start, end: start + length }
}

pub type Activity =
  | playing(List<Entry>)
  | walking(Step)
  | changing(Entry)
  | waiting(Entry)
  | finished

pub fn Route.activity_at(self, time: Int) -> Activity {
  sounding = @sounding_at(time)
  if not sounding.is_empty() { return :playing(sounding) }
  if @steps.first_where(step => step.walk.has(time)) is some(step) { return :walking(step) }
  if @change_at(time) is some(entry) { return :changing(entry) }
  next = @steps.first_where(step => step.entry.cue.start > time) else return :finished
  :waiting(next.entry)
}

pub fn Route.sounding_at(self, time: Int) -> List<Entry> {
  @steps.filter(step => step.entry.cue.is_sounding(time)).map(step => step.entry)
}

// Returns the entry whose sticks are being picked up.
pub fn Route.change_at(self, time: Int) -> Entry? {
  @steps.first_where(step => step.change?.has(time) else false)?.entry
}

// Returns none for a player who has nothing to play.
pub fn Route.position_at(self, time: Int) -> (F64, F64)? {
  step = @steps.last_where(step => step.walk.length() > 0 and step.walk.start <= time) else {
    first = try @steps.first()
    return (F64(first.from.x), F64(first.from.y))
  }

  done = min(1.0, F64(time - step.walk.start) / F64(step.walk.length()))
  (from, to) = (step.from, step.entry.spot)
  (F64(from.x) + F64(to.x - from.x) * done, F64(from.y) + F64(to.y - from.y) * done)
}

// A hand begins the piece with the first sticks that it will need.
pub fn Route.sticks_at(self, time: Int, hand: Grip) -> Sticks? {
  var held: Sticks? = none
  for step in @steps {
    if not step.entry.grip.shares_a_hand(hand) { continue }
    if held is not none and step.change is some(change) and time < change.end { break }
    held = step.entry.cue.passage.sticks
  }

  held
}
