// One hall's figures, for the table of the whole tour.
import ./attempt { Certainty }
import ./changes { changes_in }
import ./problem { Problem }
import ./sharing { solve }

// `afresh` is how many passages would be covered without the learned parts, if there are any.
pub data Summary { covered: Int, certainty: Certainty, changes: Size, afresh: Int? }

pub fn summarize(problem: Problem) -> Summary {
  solution = solve(problem)
  afresh = if problem.learned is none {
    none
  } else {
    solve(Problem { ..problem, learned: none }).plan
  }

  Summary {
    covered: problem.cues.size - solution.plan.uncovered().size,
    certainty: solution.certainty,
    changes: changes_in(solution.plan).size,
    afresh: afresh.map(plan => problem.cues.size - plan.uncovered().size),
  }
}
