// Filling a scene's holes automatically, with exact fits alone.
import random
import ./fit { fits_exactly, is_exact }
import ./look { Look }
import ./planner
import ./scene { Cell, Scene }
import ./survey { an_exact_fit_spoils_nothing, is_dead, is_misfit }

const most_attempts = 4

// It may leave holes that other choices would have avoided, but none that a tile still fits.
pub fn fill(library: [Look], scene: Scene, seed: Int) -> Scene {
  claim keeps_tiles(scene, result)
  claim makes_no_misfit(scene, result)
  claim every cell: Cell {
    if scene.at(cell) is none and result.at(cell) is some(added) {
      fits_exactly(result, cell, added.picture)
    }
  }

  claim adds_only_from(library, scene, result)

  claim every cell: Cell {
    if result.at(cell) is none { is_dead(library, result, cell) }
  }

  families = planner.families_of(library)
  var best = scene, rng = random.new(seed)
  for _ in 0..most_attempts {
    if best.holes().is_empty() { break }
    attempt = with_exact_ones(library, scene, planner.propose(families, scene, edit rng))
    if attempt.holes().size < best.holes().size { best = attempt }
  }

  with_leftovers_filled(library, best)
}

fn with_exact_ones(library: [Look], scene: Scene, proposals: [(Cell, Look)]) -> Scene {
  claim if every proposal in proposals { library.has(proposal.1) } {
    adds_only_from(library, scene, result)
  }

  claim keeps_tiles(scene, result) and makes_no_misfit(scene, result)

  var filled = scene
  for (cell, look) in proposals {
    if filled.is_hole(cell) and is_exact(filled, cell, look.picture) {
      add(edit filled, cell, look)
    }
  }

  filled
}

// The planner can give up on a hole for the sake of a neighbor that it then gives up on too. One
// pass is enough, since a new tile never makes a dead hole easier to fill.
fn with_leftovers_filled(library: [Look], scene: Scene) -> Scene {
  claim adds_only_from(library, scene, result)
  claim keeps_tiles(scene, result) and makes_no_misfit(scene, result)
  claim every cell: Cell {
    if result.at(cell) is none { is_dead(library, result, cell) }
  }

  var filled = scene
  holes = scene.holes()
  for at, hole in holes {
    invariant every done in holes[..at] {
      filled.at(done) is not none or is_dead(library, filled, done)
    }

    look = library.first_where(each => is_exact(filled, hole, each.picture)) else continue
    add(edit filled, hole, look)
  }

  filled
}

fn add(edit scene: Scene, hole: Cell, look: Look) {
  proved require scene.at(hole) is none and fits_exactly(scene, hole, look.picture)
  claim scene == (old scene).after_putting(hole, look)
  claim keeps_tiles(old scene, scene) and makes_no_misfit(old scene, scene)

  prove makes_no_misfit(scene, scene.after_putting(hole, look)) by {
    prove every other: Cell {
      if is_misfit(scene.after_putting(hole, look), other) { is_misfit(scene, other) }
    } by {
      an_exact_fit_spoils_nothing(scene, hole, look, other)
    }
  }

  scene.put(hole, look)
}

spec fn keeps_tiles(before: Scene, after: Scene) -> Bool {
  every cell: Cell { before.is_hole(cell) or after.at(cell) == before.at(cell) }
}

spec fn adds_only_from(library: [Look], before: Scene, after: Scene) -> Bool {
  every cell: Cell {
    if before.at(cell) is none and after.at(cell) is some(added) { library.has(added) }
  }
}

spec fn makes_no_misfit(before: Scene, after: Scene) -> Bool {
  every cell: Cell {
    if is_misfit(after, cell) { is_misfit(before, cell) }
  }
}
