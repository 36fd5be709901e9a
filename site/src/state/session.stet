// The tour that's open, which is saved in the browser, and the plan that follows from it.
import page { Storage }
import storage
import extra/undo { History }
import ../rules/changes { Change, changes_in }
import ../rules/route
import ../rules/sample { sample_tour }
import ../rules/score { Passage }
import ../rules/sharing { solve }
import ../rules/tour { Tour }
import ../rules/words

const storage_key = "tour"

var history = History<Tour>.new(max_steps: 200)

// The latest change was made in another tab.
pub var is_from_elsewhere = false

live store = storage.slot(storage_key, sample_tour(), on.outside_change: hear_from_elsewhere())

pub live tour = @store.value
pub live clock = @tour.clock()
pub live problem = @tour.problem()
pub live solution = solve(@problem)
pub live plan = @solution.plan
pub live routes = route.routes(@plan)
pub live uncovered = @plan.uncovered_cues()
pub live has_record = @problem.learned is not none
pub live changes = changes_in(@plan)
live changes_by_id = Map.of(@changes, change => (@plan.problem.cues[change.cue].passage.id, change))

pub live can_undo = @history.can_undo()
pub live can_redo = @history.can_redo()

// The sample stands in for a piece that can't be read, such as one from a later version of the
// page.
pub live is_unreadable = @store.is_unreadable

pub fn change_to(passage_id: Int) -> Change? { @changes_by_id.get(passage_id) }

pub fn title_of(passage: Passage) -> Text { words.title(passage, @tour.tempo) }

pub fn saved_text() -> Text? { Storage.get(:local, storage_key) }

// Takes in what another tab has saved, in case the news of it is still on its way.
pub fn catch_up() { @store.read_again() }

// Undo mustn't take back what was done in another tab.
fn hear_from_elsewhere() {
  @history.clear()
  @is_from_elsewhere = true
}

// Makes a change as one step that can be undone, and saves it.
pub fn change(make_change: fn(edit Tour)) {
  catch_up()
  var next = copy @tour
  make_change(edit next)
  if next == @tour { return }
  @history.record(@tour)
  @is_from_elsewhere = false
  @store.set(next)
}

pub fn undo_change() {
  catch_up()
  var earlier = copy @tour
  if @history.undo(edit earlier) { @store.set(earlier) }
}

pub fn redo_change() {
  catch_up()
  var later = copy @tour
  if @history.redo(edit later) { @store.set(later) }
}
