// Looking one move ahead: would a tile leave a hole beside it that nothing can fill?
import ./fit { exact_by_edges, fits_exactly, is_exact }
import ./look { Look }
import ./picture { Edge, Picture, Side, edge_of, opposite }
import ./scene { Cell, Scene }

pub fn can_fill(library: [Look], scene: Scene, hole: Cell) -> Bool {
  claim result == (any filler in library { fits_exactly(scene, hole, filler.picture) })

  library.any(filler => is_exact(scene, hole, filler.picture))
}

// This is what a warning means: with `look` in `cell`, there's a hole on that side, and nothing in
// the library fits it exactly. The search also calls `beside` and `after_putting`, so each of them
// has claims of its own.
pub spec fn strands(library: [Look], scene: Scene, cell: Cell, look: Look, side: Side) -> Bool {
  hole = cell.beside(side) else return false
  after = scene.after_putting(cell, look)
  scene.at(hole) is none
    and not (any filler in library { fits_exactly(after, hole, filler.picture) })
}

// Searching the library again for each candidate would be slow. So for the hole on one side of
// `cell`, this collects every border that a filler could show toward `cell`, given the hole's other
// neighbors. It returns none if there's no hole there.
pub fn answerable_edges(library: [Look], scene: Scene, cell: Cell, side: Side) -> Set<Edge>? {
  claim every look: Look {
    is_unanswered(result, look, side) == strands(library, scene, cell, look, side)
  }

  hole = try cell.beside(side)
  if not scene.is_hole(hole) { return none }
  edges = filler_edges(library, scene.after_putting(cell, none), hole, opposite(side))
  prove every look: Look {
    edges.has(edge_of(look.picture, side)) == (any filler in library {
      fits_exactly(scene.after_putting(cell, look), hole, filler.picture)
    })
  } by {
    adds_one_border_for_all(library, scene, cell, look, side, hole)
  }

  edges
}

pub fn is_unanswered(answerable: Set<Edge>?, look: Look, side: Side) -> Bool {
  answerable is some(edges) and not edges.has(edge_of(look.picture, side))
}

fn filler_edges(library: [Look], scene: Scene, hole: Cell, side: Side) -> Set<Edge> {
  claim every edge: Edge {
    result.has(edge) == (any filler in library {
      fits_exactly(scene, hole, filler.picture) and edge_of(filler.picture, side) == edge
    })
  }

  var edges = Set<Edge>()
  for filler in library {
    if is_exact(scene, hole, filler.picture) { edges.add(edge_of(filler.picture, side)) }
  }

  edges
}

// Placing a tile asks just one more thing of whatever fills the hole beside it.
spec fn asks_one_more_border(
  scene: Scene,
  cell: Cell,
  look: Look,
  side: Side,
  hole: Cell,
  filler: Picture,
) -> Bool {
  fits_exactly(scene.after_putting(cell, look), hole, filler)
    == (fits_exactly(scene.after_putting(cell, none), hole, filler)
      and edge_of(filler, opposite(side)) == edge_of(look.picture, side))
}

proof fn adds_one_border_for_all(
  library: [Look],
  scene: Scene,
  cell: Cell,
  look: Look,
  side: Side,
  hole: Cell,
) {
  require cell.beside(side) == hole
  claim every filler in library {
    asks_one_more_border(scene, cell, look, side, hole, filler.picture)
  }

  prove every filler in library {
    asks_one_more_border(scene, cell, look, side, hole, filler.picture)
  } by {
    adds_one_border(scene, cell, look, side, hole, filler.picture)
  }
}

proof fn adds_one_border(
  scene: Scene,
  cell: Cell,
  look: Look,
  side: Side,
  hole: Cell,
  filler: Picture,
) {
  require cell.beside(side) == hole
  claim asks_one_more_border(scene, cell, look, side, hole, filler)

  exact_by_edges(scene.after_putting(cell, look), hole, filler)
  exact_by_edges(scene.after_putting(cell, none), hole, filler)
}
