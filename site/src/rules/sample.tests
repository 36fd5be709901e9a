import ./search { solve }

fn uncovered_in(tour: Tour) -> List<Text> {
  solution = solve(tour.problem())
  expect solution.is_best
  solution.plan.uncovered().map(cue => {
    passage = solution.plan.problem.cues[cue].passage
    "{passage.instrument} {passage.first_bar}"
  })
}

test "each hall leaves three players different passages that they can't cover" {
  expect uncovered_in(sample_tour()) == ["Triangle 19", "Tubular bells 28", "Tom-toms 33"]
  expect uncovered_in(Tour { ..sample_tour(), tonight: 1 }) == ["Triangle 19", "Tubular bells 28"]
  expect uncovered_in(Tour { ..sample_tour(), tonight: 2 })
    == ["Snare drum 14", "Tubular bells 28", "Snare drum 39"]
}

test "five players cover the piece in every hall" {
  tour = Tour { ..sample_tour(), players: ["A", "B", "C", "D", "E"], tonight: each(0..3) }
  expect uncovered_in(tour).is_empty()
}
