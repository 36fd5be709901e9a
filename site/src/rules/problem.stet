// What has to be shared out on one night, and the rules that say what players can do.
import json { Json }
import ./clock { Clock, time_at }
import ./floor { Pace, Spot, squared_distance, walk_time }
import ./hall { Hall }
import ./score { Passage }
import ./tempo { TempoMap }

pub const least_reach = 30

pub type Reach = Int where least_reach <= it <= 200
pub type Milliseconds = Int where 0 <= it <= 60_000

// `reach` is how far a player can stand from the center of an instrument and still play it.
pub data Limits is Json { pace: Pace = 120, change_ms: Milliseconds = 1500, reach: Reach = 100 }

pub fn Limits.change_time(self) -> Int { @change_ms * 1000 }

// A cue is a passage with its times worked out.
pub data Cue { passage: Passage, start: Int, end: Int } where 0 <= start < end

// A cue begins once the beats before its first have gone by, and ends once its last has, or at the
// bar line. A first beat that the bar doesn't have counts as its last.
pub spec fn Cue.follows(self, tempo: TempoMap) -> Bool {
  Passage { first_bar, first_beat, last_bar, last_beat, .. } = @passage
  @start == time_at(tempo, first_bar, min(first_beat, tempo.beats_in(first_bar)) - 1)
    and @end == time_at(tempo, last_bar, last_beat else tempo.beats_in(last_bar))
}

// The beats that a passage is named by are those that it sounds on.
pub proof fn is_named_as_it_sounds(cue: Cue, tempo: TempoMap) {
  require cue.follows(tempo)
  claim Cue { ..cue, passage: cue.passage.as_played(tempo) }.follows(tempo)
}

pub fn Cue.new(passage: Passage, clock: Clock) -> Cue {
  require passage.last_bar <= clock.measures.size
  claim result.passage == passage and result.follows(clock.tempo)

  last = clock.measure(passage.last_bar)
  start = clock.measure(passage.first_bar).start_of(passage.first_beat)
  Cue { passage, start, end: last.end_of(passage.last_beat else last.beats()) }
}

pub fn Cue.length(self) -> Int { @end - @start }
pub fn Cue.overlaps(self, other: Cue) -> Bool { @start < other.end and other.start < @end }
pub fn Cue.is_sounding(self, time: Int) -> Bool { @start <= time < @end }

// Who learned a passage. The rest says how it was played when the parts were kept. That binds
// nobody, but a search that's cut short might not find it again, and a longer reach has other
// standing spots. Older records don't have the reach.
pub data Lesson is Json {
  player: Size,
  placement: Size,
  spot: Spot,
  grip: Grip,
  reach: Reach? = none,
}

// The learned parts, by each passage's id.
pub type Learned = Map<Int, Lesson>

pub data Problem {
  cues: List<Cue>,
  hall: Hall,
  players: Size,
  limits: Limits,
  learned: Learned? = none,
} where every i in 1..cues.size { cues[i - 1].start <= cues[i].start }

// A record that has lost all its passages has none.
pub fn Problem.has_lessons(self) -> Bool { @learned is some(lessons) and not lessons.is_empty() }

pub fn Problem.lesson(self, cue: Size) -> Lesson? { (try @learned).get(@cues[cue].passage.id) }
pub fn Problem.learner(self, cue: Size) -> Size? { @lesson(cue)?.player }

// A cue gives way only to those of its own standing or an earlier one.
pub type Standing = pinned | learned | other

pub fn Standing.comes_after(self, other: Standing) -> Bool {
  // The plan's claims use this too, so it's spelled out.
  claim result == ((self, other) is (:learned, :pinned) | (:other, :pinned) | (:other, :learned))

  Int(self) > Int(other)
}

pub fn Problem.standing(self, cue: Size) -> Standing {
  if @cues[cue].passage.is_pinned() { return :pinned }
  if @learner(cue) is none { :other } else { :learned }
}

// Returns the positions of each passage's cues. It has several if it has been split.
pub fn Problem.cues_by_passage(self) -> List<List<Size>> {
  var found = Map<Int, List<Size>>()
  for position, cue in @cues { found.get_or_insert(cue.passage.origin(), []).push(position) }
  found.values()
}

// Counts the passages that these cues are from, taking all that was split from one as one.
pub fn Problem.passages_among(self, cues: [Size]) -> Size {
  Set<Int>.of(cues.map(cue => @cues[cue].passage.origin())).size
}

pub table Grip | hands: Int | label: Str {
  right        | 1          | "right hand"
  left         | 1          | "left hand"
  both         | 2          | "both hands"
}

pub Grip is Json

pub fn Grip.shares_a_hand(self, other: Grip) -> Bool {
  self == other or self == :both or other == :both
}

// An entry says who plays a cue, on which of the hall's placements, standing where, and with which
// hands. The player stays on that spot until the cue ends.
pub data Entry { cue: Cue, player: Size, placement: Size, spot: Spot, grip: Grip }

// Says whether the entry could be played if it were the only one.
pub fn Problem.allows(self, entry: Entry) -> Bool {
  passage = entry.cue.passage
  placement = @hall.placements.get(entry.placement) else return false
  entry.player < @players
    and entry.player == (passage.pin else entry.player)
    and entry.grip.hands == passage.hands
    and placement.instrument == passage.instrument
    and squared_distance(entry.spot, placement.spot) <= @limits.reach * @limits.reach
}

// What a player has to do between two entries, and the time that the music leaves for it.
pub data Transition { walk: Int, change: Int, gap: Int }

pub fn Transition.new(first: Entry, next: Entry, limits: Limits) -> Transition {
  must_change =
    first.grip.shares_a_hand(next.grip) and first.cue.passage.sticks != next.cue.passage.sticks

  Transition {
    walk: walk_time(first.spot, next.spot, limits.pace),
    change: if must_change { limits.change_time() } else { 0 },
    gap: next.cue.start - first.cue.end,
  }
}

pub fn Transition.in_either_order(a: Entry, b: Entry, limits: Limits) -> Transition {
  if a.cue.end <= b.cue.start { Transition(a, b, limits) } else { Transition(b, a, limits) }
}

// Sticks lie on trays, so the time to change them is added to the walk.
pub fn Transition.spare(self) -> Int { @gap - @walk - @change }

pub type Clash = instrument_taken | spot_taken | hands_full | out_of_reach | too_late(Transition)

// Returns the reason why two entries can't both be played, if there is one.
pub fn clash(a: Entry, b: Entry, limits: Limits) -> Clash? {
  if a.cue.overlaps(b.cue) { return clash_at_once(a, b) }
  if a.player != b.player { return none }
  between = Transition.in_either_order(a, b, limits)
  if between.spare() < 0 { :too_late(between) } else { none }
}

fn clash_at_once(a: Entry, b: Entry) -> Clash? {
  if a.player == b.player {
    if a.grip.shares_a_hand(b.grip) { return :hands_full }
    if a.spot != b.spot { return :out_of_reach }
  } else {
    if a.placement == b.placement { return :instrument_taken }
    if a.spot == b.spot { return :spot_taken }
  }

  none
}
