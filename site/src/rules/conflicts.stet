// Which options of later cues each choice rules out, as sets of bits for the search.
import ./floor { Spot, walk_time }
import ./problem { Entry, Limits, Problem, clash }
import ./stakes { Counted, Stake, Weight, separates_halves }

const word_size = 30

// Each cue has a run of words, with a bit for each of its options. A Blocked begins at the first
// word of the next cue to be decided, and never ends in a zero, so equal sets are equal lists.
pub type Blocked = List<u32>

pub type Conflicts {
  first_word: List<Int>,  // There's one for each cue, and one more for the end.
  every_option: List<u32>,
  learners_options: List<u32>,
  ruled_out: List<List<Blocked>>,
  last_pressed: List<List<Size>>,
}

pub fn Conflicts.new(problem: Problem, options: [List<Entry>]) -> Conflicts {
  var conflicts = Conflicts {
    first_word: [0],
    every_option: [],
    learners_options: [],
    ruled_out: [],
    last_pressed: [],
  }

  for cue, choices in options {
    learner = problem.learner(cue)
    add_words(edit conflicts.every_option, choices, _ => true)
    add_words(edit conflicts.learners_options, choices, entry => entry.player == learner)
    conflicts.first_word.push(conflicts.every_option.size)
  }

  longest = longest_transition(problem, options)
  for i, choices in options {
    horizon = problem.cues[i].end + longest
    near = options[i + 1..problem.cues.partition_point(cue => cue.start < horizon)]
    conflicts.ruled_out.push(choices.map(entry => blocked_by(entry, near, problem)))
    conflicts.last_pressed.push(choices.map(entry => i + cues_pressed(entry, near, problem.limits)))
  }

  conflicts
}

// No two cues that are further apart than this can be in each other's way.
fn longest_transition(problem: Problem, options: [List<Entry>]) -> Int {
  spots = Set<Spot>.of(options.flat_map(choices => choices.map(entry => entry.spot)))
  var longest = 0
  for from in spots {
    for to in spots {
      longest = max(longest, walk_time(from, to, problem.limits.pace))
    }
  }

  longest + problem.limits.change_time()
}

fn blocked_by(entry: Entry, later: [List<Entry>], problem: Problem) -> Blocked {
  var words = Blocked()
  for choices in later {
    add_words(edit words, choices, other => clash(entry, other, problem.limits) is not none)
  }

  while words.last() == 0 { words.pop() }
  words
}

// A player may go on to the next entry, but without the time to change sticks as well as to walk.
fn presses(entry: Entry, next: Entry, limits: Limits) -> Bool {
  entry.player == next.player
    and next.cue.start - entry.cue.end
      < walk_time(entry.spot, next.spot, limits.pace) + limits.change_time()
    and clash(entry, next, limits) is none
}

// Counts the later cues, up to the last that has an option which the entry presses.
fn cues_pressed(entry: Entry, later: [List<Entry>], limits: Limits) -> Size {
  last = later.find_last_where(choices => choices.any(next => presses(entry, next, limits)))
  (last else -1) + 1
}

// Returns the last cue for which it matters when this choice leaves each hand free to change.
pub fn Conflicts.matters_until(self, cue: Size, option: Size) -> Size { @last_pressed[cue][option] }

fn add_words(edit words: List<u32>, choices: [Entry], is_set: fn(Entry) -> Bool) {
  for chunk in choices.chunks(word_size) {
    var word = u32(0)
    for bit, entry in chunk {
      if is_set(entry) { word |= u32(1) << bit }
    }

    words.push(word)
  }
}

pub fn is_blocked(blocked: [u32], option: Size) -> Bool {
  word = blocked.get(option / word_size) else return false
  ((word >> (option % word_size)) & 1) == 1
}

// Returns what's blocked once this cue has been decided. A choice of none leaves it uncovered.
pub fn Conflicts.after(self, blocked: [u32], cue: Size, choice: Size?) -> Blocked {
  passed = min(blocked.size, @first_word[cue + 1] - @first_word[cue])
  var words: Blocked = blocked[passed..]
  option = choice else return words
  for i, word in @ruled_out[cue][option] {
    if i < words.size { words[i] |= word } else { words.push(word) }
  }

  words
}

// Adds up what's lost by the cues from `next` on that have had all their options blocked, or all
// their learner's.
pub fn Conflicts.doomed(
  self,
  blocked: [u32],
  next: Size,
  stakes: [Stake],
  take counted: Counted,
) -> Weight {
  base = @first_word[next]
  var total = 0
  for cue in next..stakes.size {
    (from, to) = (@first_word[cue], @first_word[cue + 1])
    if to - base > blocked.size { break }
    if every word in from..to { blocked[word - base] == @every_option[word] } {
      total += stakes[cue].weigh(:uncovered, edit counted)
    } else if stakes[cue].learner is not none
        and every word in from..to { (@learners_options[word] & ~blocked[word - base]) == 0 } {
      total += stakes[cue].weigh(:moved, edit counted)
    }
  }

  total
}

// A run of cues in which no choice can block or press anything that comes after the run, and
// that has all the halves of any passage that it has one of.
pub data Scene { from: Size, to: Size }

pub fn Conflicts.scenes(self, stakes: [Stake]) -> List<Scene> {
  var scenes = List<Scene>(), furthest = 0, pressed = 0
  for cue, sets in @ruled_out {
    next = @first_word[cue + 1]
    for words in sets { furthest = max(furthest, next + words.size) }
    for last in @last_pressed[cue] { pressed = max(pressed, last) }
    if furthest <= next and pressed <= cue and not separates_halves(stakes, cue + 1) {
      scenes.push(Scene { from: scenes.last()?.to else 0, to: cue + 1 })
    }
  }

  scenes
}
