// What's still wrong with a scene.
import ./fit { clashes, disagrees, exact_by_edges, fits_exactly, is_exact }
import ./look { Look }
import ./outlook { can_fill, strands }
import ./picture { Pixel, Side }
import ./scene { Cell, Scene, all_cells, all_cells_has_each_once, is_in_reading_order, lies_beside }

// Returns the pixels of a placed tile that disagree with its neighbors.
pub fn clashes_at(scene: Scene, cell: Cell) -> List<Pixel> {
  claim every pixel: Pixel {
    result.has(pixel)
      == (scene.at(cell) is some(placed) and disagrees(scene, cell, placed.picture, pixel))
  }

  look = scene.at(cell) else return []
  clashes(scene, cell, look.picture)
}

// A bad seam has a misfit on each side.
pub fn misfits(scene: Scene) -> List<Cell> {
  claim every cell: Cell { result.has(cell) == is_misfit(scene, cell) }
  claim is_in_reading_order(result)

  proof all_cells_has_each_once()
  all_cells.filter(cell => not clashes_at(scene, cell).is_empty())
}

pub spec fn is_misfit(scene: Scene, cell: Cell) -> Bool {
  scene.at(cell) is some(placed) and not fits_exactly(scene, cell, placed.picture)
}

pub fn is_finished(scene: Scene) -> Bool {
  claim result == (every cell: Cell {
    scene.at(cell) is some(placed) and fits_exactly(scene, cell, placed.picture)
  })

  // If it's unfinished, the first hole or the first misfit is the cell that shows it.
  prove (if scene.holes().first() is some(hole) { scene.at(hole) is none })
    and (if misfits(scene).first() is some(misfit) { is_misfit(scene, misfit) })
  scene.holes().is_empty() and misfits(scene).is_empty()
}

pub fn dead_holes(library: [Look], scene: Scene) -> List<Cell> {
  claim every cell: Cell { result.has(cell) == is_dead(library, scene, cell) }
  claim is_in_reading_order(result)

  scene.holes().filter(hole => not can_fill(library, scene, hole))
}

// A hole that nothing in the library fits exactly.
pub spec fn is_dead(library: [Look], scene: Scene, cell: Cell) -> Bool {
  scene.at(cell) is none
    and every filler in library { not fits_exactly(scene, cell, filler.picture) }
}

// The search run backward. A hole that has no neighbors takes anything, so it isn't worth listing.
pub fn holes_joined_by(scene: Scene, look: Look) -> List<Cell> {
  claim every cell: Cell {
    result.has(cell)
      == (scene.at(cell) is none
        and fits_exactly(scene, cell, look.picture)
        and any side in Side.all { scene.neighbor(cell, side) is not none })
  }

  scene.holes()
    .filter(hole => scene.neighbor_count(hole) > 0 and is_exact(scene, hole, look.picture))
}

// Returns the first hole after `cell`, going round to the top if need be.
pub fn next_hole(scene: Scene, cell: Cell?) -> Cell? {
  claim if result is some(hole) {
    scene.at(hole) is none
  } else {
    every other: Cell { scene.at(other) is not none }
  }

  holes = scene.holes()
  after = cell?.index() else -1
  holes.min_by(hole => hole.index() <= after)
}

// Whoever takes only exact fits never makes a bad seam, in that cell or any other.
pub proof fn an_exact_fit_spoils_nothing(scene: Scene, cell: Cell, look: Look, other: Cell) {
  claim if fits_exactly(scene, cell, look.picture)
      and is_misfit(scene.after_putting(cell, look), other) {
    other != cell and is_misfit(scene, other)
  }

  after = scene.after_putting(cell, look)
  exact_by_edges(scene, cell, look.picture)
  exact_by_edges(after, cell, look.picture)
  if scene.at(other) is some(placed) {
    exact_by_edges(scene, other, placed.picture)
    exact_by_edges(after, other, placed.picture)
  }
}

// No hole dies unannounced. Beside a tile that's placed, the dead holes are just those that it
// warned of, and elsewhere nothing changes.
pub proof fn warnings_come_true(library: [Look], scene: Scene, cell: Cell, look: Look, hole: Cell) {
  spec after = scene.after_putting(cell, look)
  claim every side: Side {
    if lies_beside(cell, side, hole) {
      is_dead(library, after, hole) == strands(library, scene, cell, look, side)
    }
  }

  claim if (hole.column - cell.column).abs() + (hole.row - cell.row).abs() > 1 {
    is_dead(library, after, hole) == is_dead(library, scene, hole)
  }
}
