// The tour that's open, which is saved in the browser, and the plan that follows from it.
import storage
import ../rules/route { Route }
import ../rules/sample { sample_tour }
import ../rules/search { solve }

live store = storage.slot("tour", sample_tour())

pub live tour = @store.value
pub live clock = @tour.clock()
pub live problem = @tour.problem()
pub live solution = solve(@problem)
pub live plan = @solution.plan
pub live routes = List.filled_by(@plan.problem.players, player => Route(@plan, player))
pub live uncovered = @plan.uncovered().map(cue => @plan.problem.cues[cue])
