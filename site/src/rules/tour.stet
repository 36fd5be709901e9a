// Everything that the stage manager enters: one piece, its players, and the halls on the tour.
import json { Json }
import unicode
import ./catalog
import ./clock { Clock }
import ./hall { Hall }
import ./problem { Cue, Limits, Problem }
import ./score { Passage }
import ./tempo { Bar, TempoMap }

// Each player has a color, and more than this would be hard to tell apart.
pub const max_players = 8

// `tonight` is the position of the hall that's being planned.
pub data Tour is Json {
  title: Text,
  tempo: TempoMap,
  passages: List<Passage>,
  players: List<Text>,
  limits: Limits,
  halls: List<Hall>,
  tonight: Size = 0,
} where 1 <= players.size <= max_players and tonight < halls.size

pub fn Tour.blank() -> Tour {
  Tour {
    title: "Untitled piece",
    tempo: TempoMap.steady(4, 100),
    passages: [],
    players: ["Player 1", "Player 2", "Player 3"],
    limits: Limits {},
    halls: [Hall { name: "Hall 1", width: 1200, depth: 500 }],
  }
}

pub fn Tour.hall(self) -> edit Hall { @halls[@tonight] }

pub fn Tour.last_bar(self) -> Bar { @passages.map(passage => passage.last_bar).max() else 1 }

pub fn Tour.clock(self) -> Clock { Clock(@tempo, @last_bar()) }

pub fn Tour.problem(self) -> Problem {
  claim is_permutation(result.cues.map(cue => cue.passage), @passages)
  claim every cue in result.cues { cue.follows(@tempo) }
  claim result.hall == @halls[@tonight] and result.players == @players.size
  claim result.limits == @limits

  cues = cues_in_order(@passages, @clock())
  Problem { cues, hall: @hall(), players: @players.size, limits: @limits }
}

fn cues_in_order(passages: [Passage], clock: Clock) -> List<Cue> {
  claim is_permutation(result.map(cue => cue.passage), passages)
  claim every cue in result { cue.follows(clock.tempo) }
  claim every i in 1..result.size { result[i - 1].start <= result[i].start }

  var cues = passages.map(passage => Cue(passage, clock))
  cues.sort_by(cue => cue.start)
  cues
}

pub fn Tour.pin(edit self, id: Int, player: Size?) {
  for edit passage in @passages {
    if passage.id == id { passage.pin = player }
  }
}

// Returns the instruments that the tour uses, and then the rest of the catalog's.
pub fn Tour.instrument_names(self) -> List<Text> {
  all = @passages.map(passage => passage.instrument)
    + @halls.flat_map(hall => hall.placements.map(placement => placement.instrument))
    + catalog.instruments.map(known => known.name)

  var names = List<Text>()
  for name in all {
    if not names.has(name) { names.push(name) }
  }

  names
}

// This keeps "snare drum" from becoming a second instrument beside "Snare drum".
pub fn Tour.spelling_of(self, typed: Str) -> Text {
  name = unicode.trim(typed)
  known =
    @instrument_names().first_where(other => unicode.name_key(other) == unicode.name_key(name))
  known else name
}

pub fn Tour.unused_id(self) -> Int { (@passages.map(passage => passage.id).max() else 0) + 1 }

// An instrument that's new to the piece is set out in every hall.
pub fn Tour.save_passage(edit self, passage: Passage) {
  if not @calls_for(passage.instrument) {
    for edit hall in @halls {
      if not hall.has(passage.instrument) { hall.set_out(passage.instrument) }
    }
  }

  match @passages.find_where(other => other.id == passage.id) {
    some(position) => @passages[position] = passage
    none => @passages.push(passage)
  }

  @clear_unused_instruments()
}

pub fn Tour.delete_passage(edit self, id: Int) {
  @passages.retain(passage => passage.id != id)
  @clear_unused_instruments()
}

pub fn Tour.calls_for(self, instrument: Str) -> Bool {
  @passages.any(passage => passage.instrument == instrument)
}

fn Tour.clear_unused_instruments(edit self) {
  used: List<Text> = @passages.map(passage => copy passage.instrument)
  for edit hall in @halls {
    hall.placements.retain(placement => used.has(placement.instrument))
  }
}

pub fn Tour.add_player(edit self) {
  var number = @players.size + 1
  while @players.has("Player {number}") { number += 1 }
  @players.push("Player {number}")
}

// The player's pins are released, and everyone else's stay with the same person.
pub fn Tour.remove_player(edit self, player: Size) {
  _ = @players.remove(player)
  for edit passage in @passages {
    pinned = passage.pin else continue
    if pinned == player { passage.pin = none } else if pinned > player { passage.pin = pinned - 1 }
  }
}

// The new hall starts as a copy of tonight's, and takes its place on the screen.
pub fn Tour.add_hall(edit self) {
  @halls.push(Hall { ..@halls[@tonight], name: "Hall {@halls.size + 1}" })
  @tonight = @halls.size - 1
}

pub fn Tour.remove_hall(edit self) {
  removed = replace(edit @tonight, 0)
  _ = @halls.remove(removed)
}
