// Looks for the sharing that loses least, by the order of preferences in stakes.stet.
//
// It goes through the cues in order, and keeps the most promising ways to have shared them so far.
// Two ways that block the same later options, leave the players as ready to change sticks and have
// done the same harm to any passage with halves to come, have the same future, so only the better
// is kept. That merges so many that the search can usually tell that nothing it dropped could have
// won.
import ./conflicts { Blocked, Conflicts, Scene, is_blocked }
import ./effort
import ./options { options, standing_spots }
import ./plan { Plan, Standing, standing }
import ./problem { Entry, Lesson, Problem }
import ./readiness { Readiness }
import ./stakes { Counted, Fate, Loss, Stake, fate_of, separates_halves, stakes }

// A scene is searched again, keeping more ways, until its answer is certain or would take more
// steps than the budget.
const first_width = 12
const usual_budget = 120_000

// The pins alone get this many times the budget, if one of them is in doubt. So do learned parts.
// A doubt that's only about the time gets no more than usual.
const pin_effort = 16

// Cues that are lost within this many of each other probably have the same cause.
const close_together = 3

// Unless the search was cut short, no other choice among the options loses fewer passages without
// doing worse by a pinned or a learned half. If it's complete, none that ties leaves less time
// unplayed either.
pub type Certainty = cut_short | time_in_doubt | complete

pub data Solution { plan: Plan, certainty: Certainty }

// One way to share a scene's cues so far. `least_loss` adds to its `loss` the later cues that it
// has made impossible, for everyone or for their learners. It leaves out their time, since ranking
// ways by that was found to cover fewer passages. A loose way doesn't look for a stop for each
// stick change, so it's only good for a floor. A guided way has the same future as the search's
// guide, and is never dropped.
data Way {
  is_loose: Bool = false,
  is_guided: Bool = false,
  parent: Size = 0,
  choice: Size? = none,
  blocked: Blocked = [],
  pressed: List<Pressed> = [],
  counted: Counted = [],
  loss: Loss = Loss {},
  least_loss: Loss = Loss {},
  effort: Int = 0,
}

// A player whose readiness matters until that cue is decided. Anyone else has time for any change
// that isn't blocked.
data Pressed { player: Size, readiness: Readiness, until: Size }

fn Way.pressed_of(self, player: Size) -> Pressed {
  @pressed.first_where(one => one.player == player)
    else Pressed { player, readiness: Readiness {}, until: 0 }
}

type Future = (Blocked, List<Pressed>, Counted)

// The cue and the option that each player had last.
type Latest = List<(Size, Size)?>

// No way to share the scene loses less than `floor`.
data Outcome { choices: List<Size?>, latest: Latest, loss: Loss, effort: Int, floor: Loss }

data Proposal { entries: List<Entry?>, loss: Loss, floor: Loss }

// `floor` may only hold for the sharings that keep some promises to halves. One that doesn't could
// still tie, so the time is measured against a floor that holds for all.
fn Proposal.certainty(self, floor_for_all: Loss) -> Certainty {
  if @floor.passages < @loss.passages { return :cut_short }
  if @loss == floor_for_all or @loss.time == 0 { :complete } else { :time_in_doubt }
}

// `guide` is empty, or has the choices of a known sharing, and then the answer is never worse.
data Search {
  problem: Problem,
  options: List<List<Entry>>,
  conflicts: Conflicts,
  stakes: List<Stake>,
  guide: List<Size?>,
}

pub fn solve(problem: Problem, budget: Int = usual_budget) -> Solution {
  claim result.plan.problem == problem

  // However soon the search stops, a cue is uncovered only if each way to play it is blocked, and a
  // learner loses one only if each of their ways is. A pinned cue is only blocked by other pins,
  // and a learned one by pins and other learned cues.
  claim every cue in 0..problem.cues.size {
    every entry: Entry {
      player = result.plan.entries[cue]?.player
      if (player is none or (entry.player == problem.learner(cue) and entry.player != player))
          and entry.cue == problem.cues[cue]
          and problem.allows(entry)
          and standing_spots(problem).has(entry.spot) {
        result.plan.blocks(cue, entry)
      }
    }
  }

  all = options(problem)
  if problem.learned is some(lessons) and not lessons.is_empty() {
    share_as_learned(problem, all, budget)
  } else {
    share_afresh(problem, all, budget)
  }
}

fn share_afresh(problem: Problem, all: [List<Entry>], budget: Int) -> Solution {
  claim result.plan.is_filled_from(problem, all)

  found = share(problem, all, budget)
  if not found.doubts_a_pin() { return found }

  // The other cues may have crowded out the only way that keeps a pin.
  pinned = all.map(choices => choices.filter(is_pinned))
  pins = Search(problem, pinned).run(budget, times: pin_effort).entries
  if not Plan(problem, all, pins).keeps_more_pins_than(found.plan) { return found }
  Solution {
    plan: Plan(problem, all, share_around(pins, problem, all, budget)),
    certainty: :cut_short,
  }
}

fn Solution.doubts_a_pin(self) -> Bool { @certainty == :cut_short and @plan.pins_lost() > 0 }

fn is_pinned(entry: Entry) -> Bool { entry.cue.passage.pin is not none }

// Shares the other cues, and leaves the pinned ones just as they are in `pins`.
fn share_around(pins: [Entry?], problem: Problem, all: [List<Entry>], budget: Int) -> List<Entry?> {
  narrowed = List.filled_by(all.size, cue => {
    all[cue].filter(entry => not is_pinned(entry) or pins[cue] == entry)
  })

  filled_from(Search(problem, narrowed).run(budget).entries, pins)
}

// Starting from the plan that was kept means that keeping it can't lose any of it.
fn share_as_learned(problem: Problem, all: [List<Entry>], budget: Int) -> Solution {
  claim result.plan.is_filled_from(problem, all)

  kept = Plan(problem, all, as_kept(problem, all))
  found = improve(kept, all, budget)
  trades_for_a_pin = kept.is_as_learned() and not found.plan.is_as_learned()
  if not trades_for_a_pin and not found.doubts_a_pin() { return found }

  // Learned parts cost no pin that's kept without them. But nor are they upset for a pin that only
  // this search was lucky enough to save, or keeping them would move passages.
  afresh = share_afresh(Problem { ..problem, learned: none }, all, budget)
  if found.certainty != :cut_short and afresh.certainty != :cut_short { return found }
  if trades_for_a_pin and not afresh.plan.keeps_more_pins_than(kept) {
    return Solution { plan: kept, certainty: :cut_short }
  }

  if not afresh.plan.keeps_more_pins_than(found.plan) { return found }
  improve(Plan(problem, all, afresh.plan.entries), all, budget)
}

// Returns how each cue was played when the parts were kept, if that's still one of its options.
// Taking an instrument off renumbers the later ones, so the placement only settles a tie.
fn as_kept(problem: Problem, all: [List<Entry>]) -> List<Entry?> {
  List.filled_by(all.size, cue => {
    Lesson { player, placement, spot, grip, .. } = try problem.lesson(cue)
    all[cue]
      .filter(entry => (entry.player, entry.spot, entry.grip) == (player, spot, grip))
      .min_by(entry => entry.placement != placement)
  })
}

// The pins and the learners' own cues are shared by themselves first, so that nothing else can
// crowd out the best way for them.
fn improve(plan: Plan, all: [List<Entry>], budget: Int) -> Solution {
  claim result.plan.is_filled_from(plan.problem, all)

  problem = plan.problem
  own = List.filled_by(all.size, cue => {
    all[cue].filter(entry => is_pinned(entry) or entry.player == problem.learner(cue))
  })

  first = Search(problem, own, guide: plan.entries).run(budget, times: pin_effort).entries
  found = share(problem, all, budget, guide: first)
  loses_nothing = found.plan.uncovered().is_empty() and found.plan.is_as_learned()
  Solution { ..found, certainty: if loses_nothing { :complete } else { found.certainty } }
}

// Once one half is lost, the search gains only time by playing another. But that's still played if
// it can be, and if it's pinned or learned, it comes before the cues that aren't. So such halves
// are put in afterwards, and everything is shared again round them.
fn share(problem: Problem, all: [List<Entry>], budget: Int, guide: [Entry?] = []) -> Solution {
  claim result.plan.is_filled_from(problem, all)

  halves = problem.passages().filter(cues => cues.size > 1).flat_map(cues => cues)
  var promised = List.filled(all.size, Fate.uncovered)
  var found = Search(problem, all, guide: guide).run(budget)
  floor_for_all = copy found.floor
  loop {
    var plan = Plan(problem, all, found.entries)
    plan = with_more_of(halves, :pinned, plan, all, budget)
    plan = with_more_of(halves, :learned, plan, all, budget)

    var is_settled = true
    for cue in halves.filter(half => standing(problem, half) != :other) {
      learner = problem.learner(cue)
      fate = fate_of(plan.entries[cue]?.player, learner)
      if fate.is_better_than(promised[cue])
          and fate.is_better_than(fate_of(found.entries[cue]?.player, learner)) {
        (promised[cue], is_settled) = (fate, false)
      }
    }

    if is_settled {
      return Solution {
        plan: with_more_of(halves, :other, plan, all, budget),
        certainty: found.certainty(floor_for_all),
      }
    }

    found = Search(problem, all, guide: plan.entries, promised: promised).run(budget)
  }
}

// Makes room for as much as it can of the uncovered halves of this standing. No cue of that or an
// earlier one is uncovered for them, or taken from its learner.
fn with_more_of(
  halves: [Size],
  turn: Standing,
  take plan: Plan,
  all: [List<Entry>],
  budget: Int,
) -> Plan {
  proved require plan.is_filled_from(plan.problem, all)
  claim result.is_filled_from(plan.problem, all)

  problem = plan.problem
  wanted = halves.filter(cue => plan.entries[cue] is none and standing(problem, cue) == turn)
  if wanted.is_empty() { return plan }

  var narrowed = List.filled(all.size, List<Entry>()), weights = List.filled(all.size, Stake {})
  for cue in wanted {
    (narrowed[cue], weights[cue].time) = (all[cue], problem.cues[cue].length())
  }

  for cue, held in plan.entries {
    player = held?.player else continue
    if Int(standing(problem, cue)) > Int(turn) { continue }
    learner = problem.learner(cue)
    narrowed[cue] = all[cue].filter(entry => player != learner or entry.player == player)
    weights[cue] = Stake { uncovered: 1, learner }
  }

  search = Search { ..Search(problem, narrowed, guide: plan.entries), stakes: weights }
  found = search.run(budget).entries
  if wanted.all(cue => found[cue] is none) { return plan }
  Plan(problem, all, filled_from(plan.entries, found))
}

// Returns the chosen entries, and one of the others for each cue that has none.
fn filled_from(others: [Entry?], chosen: [Entry?]) -> List<Entry?> {
  List.filled_by(chosen.size, cue => if chosen[cue] is none { others[cue] } else { chosen[cue] })
}

fn Search.run(self, budget: Int, times: Int = 1) -> Proposal {
  var latest: Latest = List.filled(@problem.players, none)
  var entries = List<Entry?>(), loss = Loss {}, floor = Loss {}
  for scene in @conflicts.scenes(@stakes) {
    outcome = @share_scene(scene, latest, budget, times)
    for i, choice in outcome.choices {
      entries.push(choice.map(option => @options[scene.from + i][option]))
    }

    (loss, floor) = (loss.plus(outcome.loss), floor.plus(outcome.floor))
    latest = outcome.latest
  }

  Proposal { entries, loss, floor }
}

fn Search.new(
  problem: Problem,
  all: [List<Entry>],
  guide: [Entry?] = [],
  promised: [Fate] = [],
) -> Search {
  choices: List<Size?> = List.filled_by(guide.size, cue => all[cue].find(try guide[cue]))
  Search {
    problem,
    conflicts: Conflicts(problem, all),
    options: all,
    stakes: stakes(problem, all, promised),
    guide: choices,
  }
}

fn Search.share_scene(self, scene: Scene, latest: Latest, budget: Int, times: Int) -> Outcome {
  steps_for_each_way = @options[scene.from..scene.to].sum(choices => choices.size + 1)
  var best = @sweep(scene, latest, first_width), width = first_width * 4
  while best.floor < best.loss {
    allowed = if best.floor.passages < best.loss.passages { budget * times } else { budget }
    if width * steps_for_each_way > allowed { break }

    best.floor = max(best.floor, @floor_of(@split_between_losses(scene, best.choices), width))

    // The first sweep is so narrow that a second often finds a calmer way, even if none loses less.
    if best.floor == best.loss and width > first_width * 4 { break }

    wider = @sweep(scene, latest, width)
    floor = max(best.floor, wider.floor)
    if (wider.loss, wider.effort) <= (best.loss, best.effort) { best = wider }
    best.floor = floor
    width *= 4
  }

  best
}

// A scene can't lose less than its pieces do, when each is played by itself. Loose ways merge more
// often, so fewer are dropped.
fn Search.floor_of(self, pieces: [Scene], width: Int) -> Loss {
  nobody: Latest = List.filled(@problem.players, none)
  var floor = Loss {}, from = pieces[0].from
  for i, piece in pieces {
    alone = @sweep(Scene { from, to: piece.to }, nobody, width, is_loose: true)

    // One that loses nothing may have been cut off from the cause, so it's tried with the next.
    if alone.loss == Loss {} and from == piece.from and i + 1 < pieces.size { continue }
    (floor, from) = (floor.plus(alone.floor), piece.to)
  }

  floor
}

fn Search.fate(self, cue: Size, choice: Size?) -> Fate {
  fate_of(choice.map(option => @options[cue][option].player), @stakes[cue].learner)
}

// Cuts a scene halfway between each two uncovered or moved cues that aren't close together. It
// keeps a passage's halves in one piece, or their loss could be counted in two.
fn Search.split_between_losses(self, scene: Scene, choices: [Size?]) -> List<Scene> {
  var pieces = List<Scene>(), from = scene.from
  var previous: Int? = none
  for cue in scene.from..scene.to {
    if @fate(cue, choices[cue - scene.from]) == :played { continue }
    if previous is some(lost) and cue - lost > close_together {
      var halfway = (lost + cue + 1) / 2
      while halfway <= cue and separates_halves(@stakes, halfway) { halfway += 1 }
      if halfway <= cue {
        pieces.push(Scene { from, to: halfway })
        from = halfway
      }
    }

    previous = cue
  }

  pieces + [Scene { from, to: scene.to }]
}

fn Search.sweep(self, scene: Scene, start: Latest, width: Int, is_loose: Bool = false) -> Outcome {
  var layers: List<List<Way>> = [[Way { is_loose, is_guided: not @guide.is_empty() }]]
  var latest: List<Latest> = [start]
  var least_dropped: Loss? = none
  for cue in scene.from..scene.to {
    var ways = @branch(layers[layers.size - 1], latest, cue, scene)
    if ways.get(width) is some(dropped) {
      least_dropped = min(dropped.least_loss, least_dropped else dropped.least_loss)
    }

    guided = ways.find_where(way => way.is_guided) else 0
    if guided > width { ways.swap(guided, width) }
    ways.truncate(if guided >= width { width + 1 } else { width })
    latest = ways.map(way => @latest_after(latest[way.parent], cue, way.choice))
    layers.push(ways)
  }

  best = layers[layers.size - 1][0]
  Outcome {
    choices: trace_back(layers),
    latest: latest[0],
    loss: best.loss,
    effort: best.effort,
    floor: min(best.loss, least_dropped else best.loss),
  }
}

// Returns every different way to go on through one more cue, with the best first.
fn Search.branch(self, ways: [Way], latest: [Latest], cue: Size, scene: Scene) -> List<Way> {
  var found = Map<Future, Way>()
  named = @problem.cues[cue..scene.to].filter_map(later => later.passage.pin)
    + @stakes[cue..scene.to].filter_map(later => later.learner)

  for parent, way in ways {
    for option, entry in @options[cue] {
      if is_blocked(way.blocked, option) { continue }
      previous = latest[parent][entry.player].map(((earlier, chosen)) => @options[earlier][chosen])
      if has_twin(entry, previous, latest[parent], named) and not @follows_guide(way, cue, option) {
        continue
      }

      readiness = way.pressed_of(entry.player).readiness
      if not readiness.can_change_for(entry, @problem.limits) { continue }
      added = effort.to_play(entry, previous, @problem)
      keep_better(edit found, @extend(way, parent, cue, option, added))
    }

    keep_better(edit found, @extend(way, parent, cue, none, 0))
  }

  var next = found.values()
  for edit way in next {
    doomed = @conflicts.doomed(way.blocked, cue + 1, @stakes[..scene.to], way.counted)
    way.least_loss = way.loss.plus(Loss { passages: doomed })
  }

  next.sort_by(way => (way.least_loss, way.effort))
  next
}

// Players who haven't played yet and have no pinned or learned cues to come are alike, and so are
// their hands. So only the right hand of the first such player is tried. Their hands are alike
// again after each cue that takes both.
fn has_twin(entry: Entry, previous: Entry?, latest: Latest, named: [Size]) -> Bool {
  if named.has(entry.player) { return false }
  if previous is some(last) { return entry.grip == :left and last.grip == :both }
  entry.grip == :left
    or any other in 0..entry.player { latest[other] is none and not named.has(other) }
}

fn Search.follows_guide(self, way: Way, cue: Size, choice: Size?) -> Bool {
  way.is_guided and @guide[cue] == choice
}

fn Search.extend(self, way: Way, parent: Size, cue: Size, choice: Size?, added_effort: Int) -> Way {
  blocked = @conflicts.after(way.blocked, cue, choice)
  var counted = way.counted
  passages = @stakes[cue].count(@fate(cue, choice), edit counted)
  loss = way.loss.plus(Loss { passages, time: if choice is none { @stakes[cue].time } else { 0 } })
  counted.retain(one => one.0 > cue)
  pressed: List<Pressed> = if way.is_loose { [] } else { @pressed_after(way, cue, choice) }
  Way {
    is_loose: way.is_loose,
    is_guided: @follows_guide(way, cue, choice),
    parent,
    choice,
    blocked,
    pressed,
    counted,
    loss,
    effort: way.effort + added_effort,
  }
}

// These are in the players' order, so that equal sets are equal lists.
fn Search.pressed_after(self, way: Way, cue: Size, choice: Size?) -> List<Pressed> {
  var pressed = way.pressed.filter(one => one.until > cue)
  option = choice else return pressed
  entry = @options[cue][option]
  Pressed { player, readiness, until } = way.pressed_of(entry.player)
  last = max(until, @conflicts.matters_until(cue, option))
  if last <= cue { return pressed }
  pressed.retain(one => one.player != player)
  pressed.push(Pressed { player, readiness: readiness.after(entry, @problem.limits), until: last })
  pressed.sorted_by(one => one.player)
}

fn Way.rank(self) -> (Loss, Int) { (@loss, @effort) }

fn keep_better(edit found: Map<Future, Way>, take way: Way) {
  future: Future = (copy way.blocked, copy way.pressed, copy way.counted)
  if edit found.get(future) is some(rival) {
    is_guided = rival.is_guided or way.is_guided
    (rival.is_guided, way.is_guided) = (is_guided, is_guided)
    if rival.rank() <= way.rank() { return }
  }

  found[future] = way
}

fn Search.latest_after(self, take latest: Latest, cue: Size, choice: Size?) -> Latest {
  if choice is some(option) { latest[@options[cue][option].player] = (cue, option) }
  latest
}

fn trace_back(layers: [List<Way>]) -> List<Size?> {
  var choices = List<Size?>(), position = 0
  for ways in reverse layers[1..] {
    choices.push(ways[position].choice)
    position = ways[position].parent
  }

  choices.reversed()
}
