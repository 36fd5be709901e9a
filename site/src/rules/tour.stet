// Everything that the stage manager enters: one piece, its players, and the halls on the tour.
import json { Json }
import unicode
import ./catalog
import ./clock { Clock }
import ./hall { Hall }
import ./plan { Plan }
import ./problem { Cue, Entry, Learned, Lesson, Limits, Problem }
import ./score { Passage }
import ./tempo { Bar, TempoMap }

// Each player has a color, and more than this would be hard to tell apart.
pub const max_players = 8

// `tonight` is the position of the hall that's being planned. A pin or a learner is a position
// among the players, so only this file may change those, the passages or the learned parts.
pub type Tour {
  pub title: Text,
  pub tempo: TempoMap,
  pub readonly passages: List<Passage>,
  pub readonly players: List<Text>,
  pub limits: Limits,
  pub halls: List<Hall>,
  pub tonight: Size = 0,
  pub readonly learned: Learned? = none,
} where 1 <= players.size <= max_players and tonight < halls.size
  claim pins_name_players(@passages, @players.size) and have_their_own_ids(@passages)
  claim is_about(@learned, @passages, @players.size)
  // No edit touches a passage or a player, apart from these, which each say just what they change.
  claim every method except [
    hall,
    pin,
    enter_passage,
    respell,
    save_passage,
    split_passage,
    delete_passage,
    remove_player,
  ] { @passages == old @passages }
  // A half stays a half, of the same passage, through any edit.
  claim every method except [hall] { keep_their_origins(old @passages, @passages) }
  claim every method except [hall, add_player, rename_player, remove_player] {
    @players == old @players
  }
  // A passage keeps its learner through any other edit, and a new one has none.
  claim every method except [
    hall,
    keep_parts,
    forget_parts,
    split_passage,
    delete_passage,
    remove_player,
  ] { @learned == old @learned }

pub Tour is Json {
  is_saved = true
  version = 2

  // A pin to a player who has left is released.
  fn upgrade(take old: TourV1) -> Tour {
    TourV1 { title, tempo, passages, players, limits, halls, tonight } = take old
    kept = passages.map(passage => {
      if (passage.pin else 0) < players.size { passage } else { Passage { ..passage, pin: none } }
    })

    Tour { title, tempo, passages: kept, players, limits, halls, tonight }
  }
}

// The first version could save a pin to a player who didn't exist.
data TourV1 {
  title: Text,
  tempo: TempoMap,
  passages: List<Passage>,
  players: List<Text>,
  limits: Limits,
  halls: List<Hall>,
  tonight: Size = 0,
} where 1 <= players.size <= max_players and tonight < halls.size and have_their_own_ids(passages)

pub TourV1 is Json

fn pins_name_players(passages: [Passage], players: Size) -> Bool {
  passages.all(passage => (passage.pin else 0) < players)
}

fn have_their_own_ids(passages: [Passage]) -> Bool {
  every later in 0..passages.size {
    every earlier in 0..later { passages[earlier].id != passages[later].id }
  }
}

spec fn keep_their_origins(before: [Passage], after: [Passage]) -> Bool {
  every was in before {
    every now in after { now.id != was.id or now.split_from == was.split_from }
  }
}

// The record names only these passages and players, so a new passage can't inherit a learner.
fn is_about(learned: Learned?, passages: [Passage], players: Size) -> Bool {
  lessons = learned else return true
  lessons.all((id, lesson) => lesson.player < players and passages.any(passage => passage.id == id))
}

pub fn Tour.new(
  title: Str,
  tempo: TempoMap,
  passages: [Passage],
  players: [Text],
  limits: Limits,
  halls: [Hall],
) -> Tour {
  require pins_name_players(passages, players.size) and have_their_own_ids(passages)

  Tour { title, tempo, passages, players, limits, halls }
}

pub fn Tour.blank() -> Tour {
  Tour {
    title: "Untitled piece",
    tempo: TempoMap.steady(4, 100),
    passages: [],
    players: ["Player 1", "Player 2", "Player 3"],
    limits: Limits {},
    halls: [Hall { name: "Hall 1", width: 1200, depth: 500 }],
  }
}

pub fn Tour.hall(self) -> edit Hall { @halls[@tonight] }

pub fn Tour.last_bar(self) -> Bar { @passages.map(passage => passage.last_bar).max() else 1 }

pub fn Tour.clock(self) -> Clock { Clock(@tempo, @last_bar()) }

pub fn Tour.problem(self) -> Problem {
  claim is_permutation(result.cues.map(cue => cue.passage), @passages)
  claim have_their_own_ids(result.cues.map(cue => cue.passage))
  claim every cue in result.cues { cue.follows(@tempo) }
  claim result.hall == @halls[@tonight] and result.players == @players.size
  claim result.limits == @limits and result.learned == @learned
  claim every i, cue in result.cues { result.learner(i) == @learner(cue.passage.id) }

  cues = cues_in_order(@passages, @clock())
  Problem { cues, hall: @hall(), players: @players.size, limits: @limits, learned: @learned }
}

fn cues_in_order(passages: [Passage], clock: Clock) -> List<Cue> {
  claim is_permutation(result.map(cue => cue.passage), passages)
  claim every cue in result { cue.follows(clock.tempo) }
  claim every i in 1..result.size { result[i - 1].start <= result[i].start }

  var cues = passages.map(passage => Cue(passage, clock))
  cues.sort_by(cue => cue.start)
  cues
}

pub fn Tour.pin(edit self, id: Int, player: Size?) {
  require (player else 0) < @players.size
  claim @passages.size == old @passages.size and every i, was in old @passages {
    @passages[i] == if was.id == id { Passage { ..was, pin: player } } else { was }
  }

  for edit passage in @passages {
    if passage.id == id { passage.pin = player }
  }
}

pub spec fn Tour.learner(self, id: Int) -> Size? { (try @learned).get(id)?.player }

// Records who plays each passage in tonight's plan, in place of any earlier record.
pub fn Tour.keep_parts(edit self, plan: Plan) {
  require plan.problem == @problem()
  claim @learned is not none
  claim every i, cue in plan.problem.cues { @learner(cue.passage.id) == plan.entries[i]?.player }

  var lessons = Learned()
  for at, held in plan.entries {
    invariant is_about(lessons, @passages, @players.size)
    invariant every i, cue in plan.problem.cues {
      lessons.get(cue.passage.id)?.player == if i < at { plan.entries[i]?.player } else { none }
    }

    Entry { cue, player, placement, spot, grip } = held else continue
    lessons[cue.passage.id] = Lesson { player, placement, spot, grip, reach: @limits.reach }
  }

  @learned = lessons
}

pub fn Tour.forget_parts(edit self) {
  claim @learned is none

  @learned = none
}

// Returns the instruments that the tour uses, and then the rest of the catalog's.
pub fn Tour.instrument_names(self) -> List<Text> {
  all = @passages.map(passage => passage.instrument)
    + @halls.flat_map(hall => hall.placements.map(placement => placement.instrument))
    + catalog.instruments.map(known => known.name)

  var names = List<Text>()
  for name in all {
    if not names.has(name) { names.push(name) }
  }

  names
}

pub fn Tour.passage(self, id: Int) -> read Passage? {
  @passages.first_where(passage => passage.id == id)
}

// Only a split makes a half, so a passage that's saved is one just if it was already.
fn Tour.with_its_origin(self, passage: Passage) -> Passage {
  Passage { ..passage, split_from: @passage(passage.id)?.split_from }
}

fn is_same_name(a: Str, b: Str) -> Bool { unicode.name_key(a) == unicode.name_key(b) }

// Returns the instrument that this passage has now, if what was typed is that in any capitals.
fn Tour.own_instrument(self, typed: Passage) -> Text? {
  instrument = (try @passage(typed.id)).instrument
  if is_same_name(instrument, typed.instrument) { instrument } else { none }
}

// This keeps "snare drum" from becoming a second instrument beside "Snare drum". A passage's own
// instrument can be given other capitals, unless it's in the catalog.
fn Tour.spelling_for(self, typed: Passage) -> Text {
  own = @own_instrument(typed)
  if own == typed.instrument { return typed.instrument }
  names = if own is none {
    @instrument_names()
  } else {
    catalog.instruments.map(known => known.name)
  }

  names.first_where(name => is_same_name(name, typed.instrument)) else typed.instrument
}

// Saves a passage whose instrument is spelled as it was typed.
pub fn Tour.enter_passage(edit self, typed: Passage) {
  require (typed.pin else 0) < @players.size
  spec own = old @own_instrument(typed)
  spec spelling = old @spelling_for(typed)
  spec is_correction = own is not none and not old @calls_for(spelling)
  spec saved = old @with_its_origin(typed)
  claim @passages.has(Passage { ..saved, instrument: spelling })
  claim keeps_every_spot(old @halls, @halls)
  claim every now in @passages {
    now.id == typed.id or (old @passages).any(was => was.id == now.id)
  }

  claim every was in old @passages {
    instrument = if is_correction and was.instrument == own { spelling } else { was.instrument }
    was.id == typed.id or @passages.has(Passage { ..was, instrument })
  }

  // If only the capitals were changed, then only they change.
  claim if is_correction
      and own is some(name)
      and (old @passages).has(Passage { ..saved, instrument: name }) {
    @is_respelled(old self, name, spelling)
  }

  passage = Passage { ..@with_its_origin(typed), instrument: @spelling_for(typed) }
  if @own_instrument(typed) is some(name) and not @calls_for(passage.instrument) {
    @respell(name, passage.instrument)
  }

  if not @passages.has(passage) { @save_passage(passage) }
}

fn Tour.respell(edit self, from: Str, to: Str) {
  claim @is_respelled(old self, from, to)

  for edit passage in @passages {
    if passage.instrument == from { passage.instrument = to }
  }

  for edit hall in @halls { hall.rename(from, to) }
}

// One instrument has a new name in every passage and hall, and all else is as it was.
spec fn Tour.is_respelled(self, before: Tour, from: Str, to: Str) -> Bool {
  (@tempo, @limits, @tonight) == (before.tempo, before.limits, before.tonight)
    and (@passages.size, @halls.size) == (before.passages.size, before.halls.size)
    and (every i, was in before.passages {
      @passages[i] == if was.instrument == from { Passage { ..was, instrument: to } } else { was }
    })
    and every i, was in before.halls { @halls[i].is_renamed(was, from, to) }
}

pub fn Tour.unused_id(self) -> Int {
  claim every passage in @passages { passage.id != result and passage.origin() != result }

  (@passages.map(passage => max(passage.id, passage.origin())).max() else 0) + 1
}

// An instrument that's new to the piece is set out in every hall that lacks it. If the passage was
// all that another had to play, as when a name is corrected, it takes that one's places.
pub fn Tour.save_passage(edit self, passage: Passage) {
  require (passage.pin else 0) < @players.size
  spec saved = old @with_its_origin(passage)
  claim every other: Passage {
    @passages.has(other)
      == if other.id == passage.id { other == saved } else { (old @passages).has(other) }
  }

  claim keeps_every_spot(old @halls, @halls)

  if not @calls_for(passage.instrument) {
    replaced = @needed_only_by(passage.id)
    for edit hall in @halls {
      if hall.has(passage.instrument) { continue }
      if replaced is some(name) { hall.rename(name, passage.instrument) }
      if not hall.has(passage.instrument) { hall.set_out(passage.instrument) }
    }
  }

  stored = @with_its_origin(passage)
  match @passages.find_where(other => other.id == passage.id) {
    some(position) => @passages[position] = stored
    none => @passages.push(stored)
  }
}

// Players stand beside any instrument, even one that they don't play. So an edit that moved one or
// took it off could make some other passage impossible.
spec fn keeps_every_spot(before: [Hall], after: [Hall]) -> Bool {
  after.size == before.size and every i, was in before { after[i].has_spots_of(was) }
}

// Returns the passage's instrument, if no other passage has it.
fn Tour.needed_only_by(self, id: Int) -> Text? {
  instrument = (try @passage(id)).instrument
  if @passages.count(passage => passage.instrument == instrument) == 1 { instrument } else { none }
}

// Puts a passage's halves in its place. Whoever learned it has learned both.
pub fn Tour.split_passage(edit self, position: Size, bar: Bar) {
  require position < @passages.size and @passages[position].can_split_at(bar)
  spec whole = old @passages[position]
  spec id = old @unused_id()
  claim @passages
    == (old @passages)[..position]
      + [
        Passage { ..whole, last_bar: bar - 1, last_beat: none },
        Passage { ..whole, id, first_bar: bar, first_beat: 1, split_from: whole.origin() },
      ]
      + (old @passages)[position + 1..]

  claim identical(self, Tour { ..old self, passages: @passages, learned: @learned })
  claim (@learned is none) == (old @learned is none)
  claim every other: Int {
    @learner(other) == old @learner(if other == id { whole.id } else { other })
  }

  claim every tempo: TempoMap {
    sound_as_one(@passages[position], @passages[position + 1], whole, tempo)
  }

  (first, second) = @passages[position].halves(bar, @unused_id())
  if edit @learned is some(lessons) and lessons.get(first.id) is some(lesson) {
    lessons[second.id] = lesson
  }

  @passages[position] = first
  @passages.insert(position + 1, second)
}

// The two halves sound for just the whole passage's time, with no gap and no overlap.
spec fn sound_as_one(first: Passage, second: Passage, whole: Passage, tempo: TempoMap) -> Bool {
  every cues: (Cue, Cue, Cue) {
    (a, b, both) = cues
    if (a.passage, b.passage, both.passage) == (first, second, whole)
        and a.follows(tempo)
        and b.follows(tempo)
        and both.follows(tempo) {
      a.start == both.start and a.end == b.start and b.end == both.end
    }
  }
}

// Its instrument stays on each platform, even if it has nothing left to play.
pub fn Tour.delete_passage(edit self, id: Int) {
  claim @passages == (old @passages).filter(passage => passage.id != id)
  claim identical(self, Tour { ..old self, passages: @passages, learned: @learned })
  claim (@learned is none) == (old @learned is none)
  claim every other: Int {
    @learner(other) == if other == id { none } else { old @learner(other) }
  }

  @passages.retain(passage => passage.id != id)
  if edit @learned is some(lessons) { lessons.swap_remove(id) }
}

pub fn Tour.calls_for(self, instrument: Str) -> Bool {
  @passages.any(passage => passage.instrument == instrument)
}

// A duplicate can be taken off tonight's platform, and so can an instrument with nothing to play.
pub fn Tour.can_take_off(self, placement: Size) -> Bool {
  placements = @hall().placements
  name = (placements.get(placement) else return false).instrument
  placements.count(other => other.instrument == name) > 1 or not @calls_for(name)
}

pub fn Tour.add_player(edit self) {
  claim @players.size == old @players.size + 1 and @players[..@players.size - 1] == old @players

  var number = @players.size + 1
  while @players.has("Player {number}") { number += 1 }
  @players.push("Player {number}")
}

pub fn Tour.rename_player(edit self, player: Size, name: Str) {
  claim @players.size == old @players.size
  claim every i, was in old @players {
    @players[i] == if i == player { name } else { was }
  }

  @players[player] = name
}

// The player's pins are released, and their passages are learned by nobody. Everyone else's stay
// with the same person.
pub fn Tour.remove_player(edit self, player: Size) {
  claim @players == (old @players)[..player] + (old @players)[player + 1..]
  claim @passages.size == old @passages.size and every i, was in old @passages {
    pin = @passages[i].pin
    @passages[i] == Passage { ..was, pin }
      and name_of(pin, @players)
        == if was.pin == player { none } else { name_of(was.pin, old @players) }
  }

  claim (@learned is none) == (old @learned is none)
  claim every id: Int {
    was = old @learner(id)
    name_of(@learner(id), @players) == if was == player { none } else { name_of(was, old @players) }
  }

  _ = @players.remove(player)
  for edit passage in @passages {
    pinned = passage.pin else continue
    if pinned == player { passage.pin = none } else if pinned > player { passage.pin = pinned - 1 }
  }

  if @learned is some(lessons) { @learned = without_player(lessons, player) }
}

fn without_player(lessons: Learned, player: Size) -> Learned {
  claim every id: Int { result.get(id) == after_leaving(lessons.get(id), player) }

  var left = Learned()
  for id, lesson in lessons {
    if after_leaving(lesson, player) is some(kept) { left[id] = kept }
  }

  left
}

fn after_leaving(held: Lesson?, player: Size) -> Lesson? {
  lesson = try held
  if lesson.player == player { return none }
  if lesson.player < player { lesson } else { Lesson { ..lesson, player: lesson.player - 1 } }
}

spec fn name_of(player: Size?, players: [Text]) -> Text? { players.get(try player) }

// The new hall starts as a copy of tonight's, and takes its place on the screen.
pub fn Tour.add_hall(edit self) {
  @halls.push(Hall { ..@halls[@tonight], name: "Hall {@halls.size + 1}" })
  @tonight = @halls.size - 1
}

pub fn Tour.remove_hall(edit self) {
  removed = replace(edit @tonight, 0)
  _ = @halls.remove(removed)
}
