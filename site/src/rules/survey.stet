// What's still wrong with a scene.
import ./fit { clashes, disagrees }
import ./look { Look }
import ./outlook { can_fill }
import ./picture { Pixel }
import ./scene { Cell, Scene, all_cells }

// Returns the pixels of a placed tile that disagree with its neighbors.
pub fn clashes_at(scene: Scene, cell: Cell) -> List<Pixel> {
  claim every pixel: Pixel {
    result.has(pixel)
      == (scene.at(cell) is some(placed) and disagrees(scene, cell, placed.picture, pixel))
  }

  look = scene.at(cell) else return []
  clashes(scene, cell, look.picture)
}

// A bad seam has a misfit on each side.
pub fn misfits(scene: Scene) -> List<Cell> {
  all_cells.filter(cell => not clashes_at(scene, cell).is_empty())
}

pub fn dead_holes(library: [Look], scene: Scene) -> List<Cell> {
  scene.holes().filter(hole => not can_fill(library, scene, hole))
}

// Returns the first hole after `cell`, going round to the top if need be.
pub fn next_hole(scene: Scene, cell: Cell?) -> Cell? {
  holes = scene.holes()
  after = cell?.index() else -1
  holes.min_by(hole => hole.index() <= after)
}
