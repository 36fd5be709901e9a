// Small problems for tests. Players walk a meter a second, and change sticks in two seconds.
import random
import ../rules/clock { Clock }
import ../rules/floor { Length, Spot }
import ../rules/hall { Hall, Placement }
import ../rules/problem { Cue, Learned, Lesson, Limits, Problem }
import ../rules/score { Hands, Passage, Sticks }
import ../rules/tempo { Bar, TempoMap }
import ../rules/tour { Tour }

const names: List<Text> = ["Ana", "Ben", "Chi"]

pub const limits = Limits { pace: 100, change_ms: 2000, reach: 100 }

// The drum and the block are neighbors, and the gong is six meters from the drum.
pub fn small_hall() -> Hall {
  placements: List<Placement> = [place("Drum", 100), place("Block", 260), place("Gong", 700)]
  Hall { name: "Hall", width: 1000, depth: 500, placements }
}

pub fn place(instrument: Str, x: Length) -> Placement {
  Placement { instrument, spot: Spot { x, y: 200 } }
}

// `from` and `to` are seconds, since each bar is one beat at 60.
pub fn cue_on(
  instrument: Str,
  from: Int,
  to: Bar,
  hands: Hands = 2,
  sticks: Sticks = :snare_sticks,
  pin: Size? = none,
) -> Cue {
  passage = Passage { id: 0, first_bar: from + 1, last_bar: to, instrument, sticks, hands, pin }
  Cue(passage, Clock(TempoMap.steady(1, 60), to))
}

pub fn problem_of(players: Size, take cues: List<Cue>) -> Problem {
  for id, edit cue in cues { cue.passage.id = id }
  Problem { cues: cues.sorted_by(cue => cue.start), hall: small_hall(), players, limits }
}

// Each cue in turn gets one of these learners. The parts were kept in some other hall.
pub fn with_learners(take problem: Problem, learners: [Size?]) -> Problem {
  var lessons = Learned()
  for i, cue in problem.cues {
    some(some(player)) = learners.get(i) else continue
    lessons[cue.passage.id] = Lesson {
      player,
      placement: 0,
      spot: Spot { x: 0, y: 0 },
      grip: :both,
    }
  }

  problem.learned = lessons
  problem
}

// Three cues in four are learned, by anyone at all.
pub fn with_random_learners(take problem: Problem, seed: Int) -> Problem {
  var rng = random.new(seed)
  learners: List<Size?> =
    problem.cues.map(_ => if rng.below(4) == 0 { none } else { rng.below(problem.players) })
  with_learners(problem, learners)
}

type Instrument = drum | block | gong
type Second = Int where 0 <= it <= 14
type Seconds = Int where 1 <= it <= 5
type FirstTwo = Int where 0 <= it <= 1

// A cue for generated tests, with so few values that cues often get in each other's way.
pub data Sketch {
  instrument: Instrument,
  start: Second,
  length: Seconds,
  hands: Hands,
  has_brushes: Bool,
  is_pinned: Bool,
  pin: FirstTwo?,
}

pub fn sketched(sketches: [Sketch], has_duplicate: Bool) -> Problem {
  var problem = problem_of(2, sketches.map(sketch => sketch.cue()))
  if has_duplicate { problem.hall.placements.push(place("Block", 850)) }
  problem
}

fn Sketch.cue(self) -> Cue {
  name = ["Drum", "Block", "Gong"][Int(@instrument)]
  sticks = if @has_brushes { Sticks.brushes } else { Sticks.snare_sticks }
  cue_on(name, @start, @start + @length, @hands, sticks, if @is_pinned { @pin } else { none })
}

// A cue comes every three seconds or so, which is more than the two players can keep up with.
pub fn crowded(seed: Int, count: Size) -> Problem {
  var rng = random.new(seed), cues = List<Cue>()
  for i in 0..count {
    name = ["Drum", "Block", "Gong"][rng.below(3)]
    start = 3 * i + rng.below(3)
    cues.push(
      cue_on(name, start, start + 1 + rng.below(6), 1 + rng.below(2), Sticks.all[rng.below(2)])
    )
  }

  problem_of(2, cues)
}

// Three players have a cue every second or so, with a pin on one in four, and perhaps two blocks.
pub fn busy(seed: Int, count: Size) -> Problem {
  var rng = random.new(seed), cues = List<Cue>()
  for i in 0..count {
    name = ["Drum", "Block", "Gong"][rng.below(3)]
    (start, pin) = (i + rng.below(4), if rng.below(4) == 0 { some(rng.below(3)) } else { none })
    sticks = Sticks.all[rng.below(3)]
    cues.push(cue_on(name, start, start + 1 + rng.below(3), 1 + rng.below(2), sticks, pin))
  }

  var problem = problem_of(3, cues)
  if rng.below(2) == 0 { problem.hall.placements.push(place("Block", 850)) }
  problem
}

// Each player is sent to and from the gong for short passages, mostly of one hand, with little more
// than the time to walk there. A few have a pin.
pub fn detours(seed: Int, players: Size, count: Size) -> Problem {
  var rng = random.new(seed), cues = List<Cue>(), latest = List.filled(players, (0, 0))
  for i in 0..count {
    (last, last_end) = latest[i % players]
    next = if last == 2 or rng.below(4) == 0 { rng.below(5) / 2 } else { 2 }
    walk = if (last == 2) == (next == 2) { 0 } else { 6 - min(last, next) }
    start = last_end + walk + rng.below(5) / 4
    (end, hands) = (start + 1 + rng.below(5) / 4, 1 + rng.below(8) / 7)
    pin = if rng.below(5) == 0 { some(i % players) } else { none }
    name = ["Drum", "Block", "Gong"][next]
    cues.push(cue_on(name, start, end, hands, Sticks.all[rng.below(4)], pin))
    latest[i % players] = (next, end)
  }

  problem_of(players, cues)
}

// Returns a tour that has this problem, since each of its bars is one beat at 60.
pub fn as_tour(problem: Problem) -> Tour {
  (passages, players) = (problem.cues.map(cue => cue.passage), names[..problem.players])
  Tour("Study", TempoMap.steady(1, 60), passages, players, problem.limits, [problem.hall])
}
