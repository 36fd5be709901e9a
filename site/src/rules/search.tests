import ../helpers/problems { crowded }
import ./options { options }
import ./sharing { usual_budget }

test "a long scene's floor is never above what a search that drops nothing loses" (seed: u8) {
  set_time_limit(120s)
  problem = crowded(seed, 18)
  search = Search(problem, options(problem))
  nobody: Latest = [none, none]
  for scene in search.conflicts.scenes(search.stakes) {
    exact = search.sweep(scene, nobody, 1_000_000).loss
    found = search.share_scene(scene, nobody, usual_budget, 1)
    expect found.floor <= exact and found.loss == exact
  }
}
