import ../helpers/problems { crowded, cue_on, problem_of }
import ./clock { second }
import ./options { options }
import ./problem { Problem }
import ./sharing { solve }
import ./tempo { Bar }

test "a player changes sticks, walks, and then waits" {
  plan =
    solve(problem_of(1, [cue_on("Gong", 0, 2, sticks: :brushes), cue_on("Block", 20, 22)])).plan
  route = Route(plan, 0)
  expect route.activity_at(1 * second) is :playing(_)
  expect route.activity_at(3 * second) is :changing(_)
  expect route.sticks_at(3 * second, :left) == Sticks.brushes
  expect route.sticks_at(4 * second, :left) == Sticks.snare_sticks
  expect route.activity_at(6 * second) is :walking(_)
  expect route.position_at(6_200_000) == (480.0, 130.0)
  expect route.activity_at(9 * second) is :waiting(_)
  expect route.activity_at(22 * second) is :finished
}

test "a player waits for an instrument to be free before walking to it" {
  problem = problem_of(2, [
    cue_on("Gong", 0, 2, pin: 0),
    cue_on("Block", 1, 12, pin: 1),
    cue_on("Block", 20, 22, pin: 0),
  ])
  expect Route(solve(problem).plan, 0).steps[1].walk.start == 12 * second
}

test "a player is shown on the spot with the right sticks, and never above the pace" (seed: u8) {
  set_time_limit(120s)
  route = Route(solve(crowded(seed, 10), budget: 0).plan, seed % 2)
  tick = second / 4
  for time in 0..40 * second by tick {
    (x, y) = route.position_at(time) else return
    (next_x, next_y) = route.position_at(time + tick) else panic("the player has gone")
    expect (next_x - x).hypot(next_y - y) <= 25.000001
    for entry in route.sounding_at(time) {
      expect (x, y) == (F64(entry.spot.x), F64(entry.spot.y))
      for hand in [Grip.left, Grip.right].filter(hand => entry.grip.shares_a_hand(hand)) {
        expect route.sticks_at(time, hand) == entry.cue.passage.sticks
      }
    }
  }
}

// The right hand plays the drum until 2 s, and needs brushes for it at `back`. In between, the left
// plays the gong, six seconds' walk away, from 8 s until `gong_ends`.
fn there_and_back(gong_ends: Bar, back: Int) -> Route {
  problem = problem_of(1, [
    cue_on("Drum", 0, 2, hands: 1),
    cue_on("Gong", 8, gong_ends, hands: 1, sticks: :bow),
    cue_on("Drum", back, back + 2, hands: 1, sticks: :brushes),
  ])

  all = options(problem)
  proposal = List.filled_by(3, i => {
    all[i].first_where(entry => entry.grip == if i == 1 { Grip.left } else { Grip.right })
  })

  Route(Plan(problem, all, proposal), 0)
}

test "a free hand changes sticks while the player stands still, and walks aren't time to spare" {
  step = there_and_back(11, 17).steps[2]
  expect step.change == Span { start: 8 * second, end: 10 * second }
  expect step.transition?.spare() == 0
}

test "a plan turns down a proposal whose change only fits during a walk" {
  expect there_and_back(9, 15).steps.size == 2
}

// The drum's brushes can only be picked up during a walk, since the gong lasts just a second.
// Without the block, there's no spot nearer the gong to play the drum from.
fn with_short_detour(players: Size) -> Problem {
  var problem = problem_of(players, [
    cue_on("Drum", 0, 2, hands: 1, pin: 0),
    cue_on("Gong", 8, 9, hands: 1, sticks: :bow, pin: 0),
    cue_on("Drum", 15, 17, hands: 1, sticks: :brushes),
  ])

  _ = problem.hall.placements.remove(1)
  problem
}

test "a passage isn't covered by changing sticks during a walk" {
  alone = solve(with_short_detour(1))
  expect alone.plan.uncovered() == [2] and alone.certainty == :complete
  expect solve(with_short_detour(2)).plan.cues_of(1) == [2]
}
