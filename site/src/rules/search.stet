// One search for the sharing that loses least, by the order of preferences in stakes.stet. Its
// answer is only a proposal, and sharing.stet decides which searches to run.
//
// It goes through the cues in order, and keeps the most promising ways to have shared them so far.
// Two ways that block the same later options, leave the players as ready to change sticks and have
// done the same harm to any passage with halves to come, have the same future, so only the better
// is kept. That merges so many that the search can usually tell that nothing it dropped could have
// won.
import ./conflicts { Blocked, Conflicts, Scene, is_blocked }
import ./effort
import ./problem { Entry, Problem }
import ./readiness { Readiness }
import ./stakes { Counted, Fate, Loss, Stake, fate_of, separates_halves, stakes_for }

// A scene is swept again, keeping `widening` times as many ways, until its answer is certain or
// would take more steps than the budget.
const first_width = 12
const widening = 4

// Cues that are lost within this many of each other probably have the same cause.
const close_together = 3

// One way to share a scene's cues so far. `least_loss` adds to its `loss` the later cues that it
// has made impossible, for everyone or for their learners. It leaves out their time, since ranking
// ways by that was found to cover fewer passages. A loose way doesn't look for a stop for each
// stick change, so it's only good for a floor. A guided way has the same future as the search's
// guide, and is never dropped.
data Way {
  is_loose: Bool = false,
  is_guided: Bool = false,
  parent: Size = 0,
  choice: Size? = none,
  blocked: Blocked = [],
  pressed: List<Pressed> = [],
  counted: Counted = [],
  loss: Loss = Loss {},
  least_loss: Loss = Loss {},
  effort: Int = 0,
}

// A player whose readiness matters until that cue is decided. Anyone else has time for any change
// that isn't blocked.
data Pressed { player: Size, readiness: Readiness, until: Size }

fn Way.pressed_of(self, player: Size) -> Pressed {
  @pressed.first_where(one => one.player == player)
    else Pressed { player, readiness: Readiness {}, until: 0 }
}

type Future = (Blocked, List<Pressed>, Counted)

// The cue and the option that each player had last.
type Latest = List<(Size, Size)?>

// No way to share the scene loses less than `floor`.
data Outcome { choices: List<Size?>, latest: Latest, loss: Loss, effort: Int, floor: Loss }

pub data Proposal { entries: List<Entry?>, loss: Loss, floor: Loss }

// Returns the chosen entries, and one of the others for each cue that has none.
pub fn filled_from(others: [Entry?], chosen: [Entry?]) -> List<Entry?> {
  List.filled_by(chosen.size, cue => if chosen[cue] is none { others[cue] } else { chosen[cue] })
}

// `guide` is empty, or has the choices of a known sharing, and then the answer is never worse.
pub type Search {
  problem: Problem,
  options: List<List<Entry>>,
  conflicts: Conflicts,
  stakes: List<Stake>,
  guide: List<Size?>,
}

// It has the usual stakes, unless it's given others.
pub fn Search.new(
  problem: Problem,
  all: [List<Entry>],
  guide: [Entry?] = [],
  take stakes: List<Stake>? = none,
) -> Search {
  choices: List<Size?> = List.filled_by(guide.size, cue => all[cue].find(try guide[cue]))
  Search {
    problem,
    conflicts: Conflicts(problem, all),
    options: all,
    stakes: stakes else stakes_for(problem, all),
    guide: choices,
  }
}

// A scene gets a `multiple` of the budget, unless only its time is in doubt.
pub fn Search.run(self, budget: Int, multiple: Int = 1) -> Proposal {
  var latest: Latest = List.filled(@problem.players, none)
  var entries = List<Entry?>(), loss = Loss {}, floor = Loss {}
  for scene in @conflicts.scenes(@stakes) {
    outcome = @share_scene(scene, latest, budget, multiple)
    for i, choice in outcome.choices {
      entries.push(choice.map(option => @options[scene.from + i][option]))
    }

    (loss, floor) = (loss.plus(outcome.loss), floor.plus(outcome.floor))
    latest = outcome.latest
  }

  Proposal { entries, loss, floor }
}

fn Search.share_scene(self, scene: Scene, latest: Latest, budget: Int, multiple: Int) -> Outcome {
  steps_for_each_way = @options[scene.from..scene.to].sum(choices => choices.size + 1)
  var best = @sweep(scene, latest, first_width), width = first_width * widening
  var has_swept_again = false
  while best.floor < best.loss {
    allowed = if best.floor.weight < best.loss.weight { budget * multiple } else { budget }
    if width * steps_for_each_way > allowed { break }

    best.floor = max(best.floor, @floor_of(@split_between_losses(scene, best.choices), width))

    // The first sweep is so narrow that a second often finds a calmer way, even if none loses less.
    if best.floor == best.loss and has_swept_again { break }

    wider = @sweep(scene, latest, width)
    floor = max(best.floor, wider.floor)
    if (wider.loss, wider.effort) <= (best.loss, best.effort) { best = wider }
    best.floor = floor
    (width, has_swept_again) = (width * widening, true)
  }

  best
}

// A scene can't lose less than its pieces do, when each is played by itself. Loose ways merge more
// often, so fewer are dropped.
fn Search.floor_of(self, pieces: [Scene], width: Int) -> Loss {
  nobody: Latest = List.filled(@problem.players, none)
  var floor = Loss {}, from = pieces[0].from
  for i, piece in pieces {
    alone = @sweep(Scene { from, to: piece.to }, nobody, width, is_loose: true)

    // One that loses nothing may have been cut off from the cause, so it's tried with the next.
    if alone.loss == Loss {} and from == piece.from and i + 1 < pieces.size { continue }
    (floor, from) = (floor.plus(alone.floor), piece.to)
  }

  floor
}

fn Search.fate(self, cue: Size, choice: Size?) -> Fate {
  fate_of(choice.map(option => @options[cue][option].player), @stakes[cue].learner)
}

// Cuts a scene halfway between each two uncovered or moved cues that aren't close together. It
// keeps a passage's halves in one piece, or their loss could be counted in two.
fn Search.split_between_losses(self, scene: Scene, choices: [Size?]) -> List<Scene> {
  var pieces = List<Scene>(), from = scene.from
  var previous: Int? = none
  for cue in scene.from..scene.to {
    if @fate(cue, choices[cue - scene.from]) == :played { continue }
    if previous is some(lost) and cue - lost > close_together {
      var halfway = (lost + cue + 1) / 2
      while halfway <= cue and separates_halves(@stakes, halfway) { halfway += 1 }
      if halfway <= cue {
        pieces.push(Scene { from, to: halfway })
        from = halfway
      }
    }

    previous = cue
  }

  pieces + [Scene { from, to: scene.to }]
}

fn Search.sweep(self, scene: Scene, start: Latest, width: Int, is_loose: Bool = false) -> Outcome {
  var layers: List<List<Way>> = [[Way { is_loose, is_guided: not @guide.is_empty() }]]
  var latest: List<Latest> = [start]
  var least_dropped: Loss? = none
  for cue in scene.from..scene.to {
    var ways = @branch(layers[layers.size - 1], latest, cue, scene)
    if ways.get(width) is some(dropped) {
      least_dropped = min(dropped.least_loss, least_dropped else dropped.least_loss)
    }

    guided = ways.find_where(way => way.is_guided) else 0
    if guided > width { ways.swap(guided, width) }
    ways.truncate(if guided >= width { width + 1 } else { width })
    latest = ways.map(way => @latest_after(latest[way.parent], cue, way.choice))
    layers.push(ways)
  }

  best = layers[layers.size - 1][0]
  Outcome {
    choices: trace_back(layers),
    latest: latest[0],
    loss: best.loss,
    effort: best.effort,
    floor: min(best.loss, least_dropped else best.loss),
  }
}

// Returns every different way to go on through one more cue, with the best first.
fn Search.branch(self, ways: [Way], latest: [Latest], cue: Size, scene: Scene) -> List<Way> {
  var found = Map<Future, Way>()
  named = @problem.cues[cue..scene.to].filter_map(later => later.passage.pin)
    + @stakes[cue..scene.to].filter_map(later => later.learner)

  for parent, way in ways {
    for option, entry in @options[cue] {
      if is_blocked(way.blocked, option) { continue }
      previous = latest[parent][entry.player].map(((earlier, chosen)) => @options[earlier][chosen])
      if has_twin(entry, previous, latest[parent], named) and not @follows_guide(way, cue, option) {
        continue
      }

      readiness = way.pressed_of(entry.player).readiness
      if not readiness.can_change_for(entry, @problem.limits) { continue }
      added = effort.to_play(entry, previous, @problem)
      keep_better(edit found, @extend(way, parent, cue, option, added))
    }

    keep_better(edit found, @extend(way, parent, cue, none, 0))
  }

  var next = found.values()
  for edit way in next {
    doomed = @conflicts.doomed(way.blocked, cue + 1, @stakes[..scene.to], way.counted)
    way.least_loss = way.loss.plus(Loss { weight: doomed })
  }

  next.sort_by(way => (way.least_loss, way.effort))
  next
}

// Players who haven't played yet and have no pinned or learned cues to come are alike, and so are
// their hands. So only the right hand of the first such player is tried. Their hands are alike
// again after each cue that takes both.
fn has_twin(entry: Entry, previous: Entry?, latest: Latest, named: [Size]) -> Bool {
  if named.has(entry.player) { return false }
  if previous is some(last) { return entry.grip == :left and last.grip == :both }
  entry.grip == :left
    or any other in 0..entry.player { latest[other] is none and not named.has(other) }
}

fn Search.follows_guide(self, way: Way, cue: Size, choice: Size?) -> Bool {
  way.is_guided and @guide[cue] == choice
}

fn Search.extend(self, way: Way, parent: Size, cue: Size, choice: Size?, added_effort: Int) -> Way {
  blocked = @conflicts.after(way.blocked, cue, choice)
  var counted = way.counted
  weight = @stakes[cue].weigh(@fate(cue, choice), edit counted)
  loss = way.loss.plus(Loss { weight, time: if choice is none { @stakes[cue].time } else { 0 } })
  counted.retain(one => one.0 > cue)
  pressed: List<Pressed> = if way.is_loose { [] } else { @pressed_after(way, cue, choice) }
  Way {
    is_loose: way.is_loose,
    is_guided: @follows_guide(way, cue, choice),
    parent,
    choice,
    blocked,
    pressed,
    counted,
    loss,
    effort: way.effort + added_effort,
  }
}

// These are in the players' order, so that equal sets are equal lists.
fn Search.pressed_after(self, way: Way, cue: Size, choice: Size?) -> List<Pressed> {
  var pressed = way.pressed.filter(one => one.until > cue)
  option = choice else return pressed
  entry = @options[cue][option]
  Pressed { player, readiness, until } = way.pressed_of(entry.player)
  last = max(until, @conflicts.matters_until(cue, option))
  if last <= cue { return pressed }
  pressed.retain(one => one.player != player)
  pressed.push(Pressed { player, readiness: readiness.after(entry, @problem.limits), until: last })
  pressed.sorted_by(one => one.player)
}

fn Way.rank(self) -> (Loss, Int) { (@loss, @effort) }

fn keep_better(edit found: Map<Future, Way>, take way: Way) {
  future: Future = (copy way.blocked, copy way.pressed, copy way.counted)
  if edit found.get(future) is some(rival) {
    is_guided = rival.is_guided or way.is_guided
    (rival.is_guided, way.is_guided) = (is_guided, is_guided)
    if rival.rank() <= way.rank() { return }
  }

  found[future] = way
}

fn Search.latest_after(self, take latest: Latest, cue: Size, choice: Size?) -> Latest {
  if choice is some(option) { latest[@options[cue][option].player] = (cue, option) }
  latest
}

fn trace_back(layers: [List<Way>]) -> List<Size?> {
  var choices = List<Size?>(), position = 0
  for ways in reverse layers[1..] {
    choices.push(ways[position].choice)
    position = ways[position].parent
  }

  choices.reversed()
}
