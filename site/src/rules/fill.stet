// Filling a scene's holes automatically, with exact fits alone.
import random
import ./fit { is_exact }
import ./look { Look }
import ./planner
import ./scene { Cell, Scene }

const most_attempts = 4

// It may leave holes, even where a longer search would have found a way.
pub fn fill(library: [Look], scene: Scene, seed: Int) -> Scene {
  claim keeps_tiles(scene, result)

  families = planner.families_of(library)
  var best = scene, rng = random.new(seed)
  for _ in 0..most_attempts {
    if best.holes().is_empty() { break }
    attempt = with_exact_ones(scene, planner.propose(families, scene, edit rng))
    if attempt.holes().size < best.holes().size { best = attempt }
  }

  best
}

fn with_exact_ones(scene: Scene, proposals: [(Cell, Look)]) -> Scene {
  claim keeps_tiles(scene, result)

  var filled = scene
  for (cell, look) in proposals {
    if filled.is_hole(cell) and is_exact(filled, cell, look.picture) { filled.put(cell, look) }
  }

  filled
}

spec fn keeps_tiles(before: Scene, after: Scene) -> Bool {
  every cell: Cell { before.is_hole(cell) or after.at(cell) == before.at(cell) }
}
