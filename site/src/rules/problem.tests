import ../helpers/problems { cue_on, limits, problem_of }
import ./floor { Length }

fn entry_at(
  x: Length,
  cue: Cue,
  grip: Grip = :both,
  player: Size = 0,
  placement: Size = 0,
) -> Entry {
  Entry { cue, player, placement, spot: Spot { x, y: 140 }, grip }
}

test "a walk needs its whole time, and no more" {
  drum = entry_at(100, cue_on("Drum", 0, 4))
  expect clash(drum, entry_at(700, cue_on("Gong", 10, 12)), limits) is none
  expect clash(entry_at(701, cue_on("Gong", 10, 12)), drum, limits) is some(:too_late(_))
}

test "a change of sticks is added to the walk" {
  drum = entry_at(100, cue_on("Drum", 0, 4, sticks: :brushes))
  expect clash(drum, entry_at(700, cue_on("Gong", 12, 13)), limits) is none
  expect clash(drum, entry_at(700, cue_on("Gong", 11, 13)), limits)
    == some(:too_late(Transition { walk: 6_000_000, change: 2_000_000, gap: 7_000_000 }))
}

test "the other hand can have its own stick ready" {
  first = entry_at(180, cue_on("Drum", 0, 4, hands: 1, sticks: :brushes), grip: :left)
  next = cue_on("Block", 4, 5, hands: 1)
  expect clash(first, entry_at(180, next, grip: :right), limits) is none
  expect clash(first, entry_at(180, next, grip: :left), limits) is some(:too_late(_))
}

test "playing two things at once takes one spot and a hand for each" {
  drum = entry_at(180, cue_on("Drum", 0, 4, hands: 1), grip: :left)
  block = cue_on("Block", 3, 5, hands: 1)
  expect clash(drum, entry_at(180, block, grip: :right), limits) is none
  expect clash(drum, entry_at(260, block, grip: :right), limits) is some(:out_of_reach)
  expect clash(drum, entry_at(180, block, grip: each(Grip.left, Grip.both)), limits)
    is some(:hands_full)
}

test "two players share neither an instrument nor a spot" {
  cue = cue_on("Drum", 0, 4)
  drum = entry_at(180, cue)
  expect clash(drum, entry_at(100, cue, player: 1), limits) is some(:instrument_taken)
  expect clash(drum, entry_at(180, cue, player: 1, placement: 1), limits) is some(:spot_taken)
}

test "an entry needs its instrument in reach, enough hands and its pinned player" {
  cue = cue_on("Drum", 0, 4, pin: 1)
  problem = problem_of(2, [cue])
  expect problem.allows(entry_at(180, cue, player: 1))
  expect not problem.allows(entry_at(181, cue, player: 1))
  expect not problem.allows(entry_at(180, cue, player: 0))
  expect not problem.allows(entry_at(180, cue, grip: :left, player: 1))
  expect not problem.allows(entry_at(180, cue, player: 1, placement: 1))
}
