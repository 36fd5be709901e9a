import ./sharing { solve }

fn uncovered_in(hall: Size, players: Size = 3) -> List<Text> {
  var tour = sample_tour()
  tour.tonight = hall
  while tour.players.size < players { tour.add_player() }
  solution = solve(tour.problem())
  expect solution.certainty == :complete
  solution.plan.uncovered().map(cue => {
    passage = solution.plan.problem.cues[cue].passage
    "{passage.instrument} {passage.first_bar}"
  })
}

test "each hall leaves three players different passages that they can't cover" {
  expect uncovered_in(0) == ["Triangle 19", "Tubular bells 28", "Tom-toms 33"]
  expect uncovered_in(1) == ["Triangle 19", "Tubular bells 28"]
  expect uncovered_in(2) == ["Xylophone 11", "Triangle 19", "Tubular bells 28", "Snare drum 39"]
}

test "five players cover the piece in every hall" {
  expect uncovered_in(each(0..3), players: 5).is_empty()
}
