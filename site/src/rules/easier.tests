// What could be played before an edit that only makes a piece easier can be played after it.
import ../helpers/edits { Shift, kept, shifted }
import ../helpers/long_tours { dense_tour, long_tour }
import ../helpers/outcomes { upset }
import ../helpers/problems { place }
import ./options { options }
import ./plan { Plan }
import ./problem { Entry, Problem, Reach }
import ./sharing { solve }
import ./tour { Tour }

// Whatever is left of the plan can be played by the same people, from the same spots.
fn can_be_played_in(problem: Problem, plan: Plan) -> Bool {
  (played, all) = (plan.entries.filter_map(entry => entry), options(problem))
  same: List<Entry?> = List.filled_by(all.size, cue => {
    was = try played.first_where(entry => entry.cue == problem.cues[cue])
    if all[cue].has(was) { was } else { none }
  })

  taken = Plan(problem, all.map(_ => List<Entry>()), same).entries
  every cue, entry in taken {
    entry is not none or not played.any(was => was.cue == problem.cues[cue])
  }
}

test "whichever passage is deleted, the rest can be played as they were" (seed: u8) {
  set_time_limit(120s)
  for tour in [long_tour(seed, 40), dense_tour(seed, 14, 3)] {
    plan = solve(tour.problem(), budget: 0).plan
    for passage in tour.passages {
      var cut = copy tour
      cut.delete_passage(passage.id)
      expect can_be_played_in(cut.problem(), plan)
    }
  }
}

test "as one passage after another is cut, everyone plays what's left of their part" {
  set_time_limit(120s)
  var tour = kept(long_tour(each(20..23), 100))
  for passage in copy tour.passages {
    tour.delete_passage(passage.id)
    expect solve(tour.problem(), budget: 0).plan.is_as_learned()
  }
}

test "taking off an instrument that nobody stands by upsets no part, however hurried the search" (
  seed: u8,
) {
  set_time_limit(120s)
  var tour = dense_tour(seed, 40, 4)
  tour.hall().resize(4000, 700)
  tour.hall().placements.insert(0, place("Anvil", 3900))
  tour = kept(tour)
  _ = tour.hall().placements.remove(0)
  expect solve(tour.problem(), budget: 0).plan.is_as_learned()
}

fn with_reach(take tour: Tour, reach: Reach) -> Tour {
  tour.limits.reach = reach
  tour
}

test "as the reach grows, the kept parts can be played just as they were" (
  seed: u8,
  reaches: (Reach, Reach, Reach),
) {
  set_time_limit(120s)
  var tour = dense_tour(seed, 14, 3)
  var plan: Plan? = none
  for reach in [reaches.0, reaches.1, reaches.2].sorted() {
    tour = with_reach(tour, reach)
    longer = solve(tour.problem(), budget: 0).plan
    if plan is some(before) {
      expect can_be_played_in(tour.problem(), before) and longer.is_as_learned()
    }

    tour.keep_parts(longer)
    plan = longer
  }
}

test "in any other hall too, a longer reach upsets no more than the one they were kept with" {
  set_time_limit(120s)
  seed = each(20..26)
  home = kept(each(long_tour(seed, 100), dense_tour(seed, 40, 3)))
  tour = shifted(home, each(Shift.all), nudged: seed % 20)
  before = upset(tour)
  for reach in [110, 150] { expect upset(with_reach(tour, reach)) <= before }
}
