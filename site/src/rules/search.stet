// Narrowing the library to what fits one cell.
import ./fit { clashes, disagrees, fits_exactly, has_no_repeats }
import ./look { Look, has_no_twins }
import ./outlook { answerable_edges, is_unanswered, strands }
import ./picture { Pixel, Side, tile_size }
import ./scene { Cell, Scene }

// A tile that's wrong by a whole border's worth of pixels isn't near.
pub const most_clashes = tile_size - 1

pub data Candidate {
  look: Look,
  clashes: List<Pixel>,
  dead_ends: List<Side>,  // The sides where it would leave a hole that nothing fills.
}

pub fn Candidate.is_exact(self) -> Bool { @clashes.is_empty() }

// Returns the exact and near fits for `cell`, as if it were a hole, in the library's order.
pub fn search(library: [Look], scene: Scene, cell: Cell) -> List<Candidate> {
  claim every found in result { is_truthful(found, library, scene, cell) }

  // Nothing that fits is left out, and nothing is repeated or made up.
  claim result.map(found => found.look)
    == library.filter(look => clashes(scene, cell, look.picture).size <= most_clashes)
  claim if has_no_twins(library) { repeats_no_look(result) }

  // `no_fit_is_lost`, in shelves.stet, needs each fit to be found with its count of clashes.
  claim has_every_fit(result, library, scene, cell)

  answerable = Side.all.map(side => answerable_edges(library, scene, cell, side))
  var candidates = List<Candidate>()
  for look in library {
    pixels = clashes(scene, cell, look.picture)
    if pixels.size > most_clashes { continue }
    dead_ends = Side.all.filter(side => is_unanswered(answerable[Int(side)], look, side))
    candidates.push(Candidate { look, clashes: pixels, dead_ends })
  }

  candidates
}

// Describes one look in `cell`, however badly it fits.
pub fn judge(library: [Look], scene: Scene, cell: Cell, look: Look) -> Candidate {
  claim result.look == look and is_truthful(result, library, scene, cell)

  dead_ends =
    Side.all.filter(side => is_unanswered(answerable_edges(library, scene, cell, side), look, side))
  Candidate { look, clashes: clashes(scene, cell, look.picture), dead_ends }
}

// Everything that a candidate says of itself is so.
pub spec fn is_truthful(found: Candidate, library: [Look], scene: Scene, cell: Cell) -> Bool {
  picture = found.look.picture
  found.is_exact() == fits_exactly(scene, cell, picture)
    and (every pixel: Pixel {
      found.clashes.has(pixel) == disagrees(scene, cell, picture, pixel)
    })
    and has_no_repeats(found.clashes)
    and (every side: Side {
      found.dead_ends.has(side) == strands(library, scene, cell, found.look, side)
    })
}

pub spec fn has_every_fit(
  candidates: [Candidate],
  library: [Look],
  scene: Scene,
  cell: Cell,
) -> Bool {
  every look in library {
    pixels = clashes(scene, cell, look.picture)
    if pixels.size <= most_clashes {
      any found in candidates { found.look == look and found.clashes.size == pixels.size }
    }
  }
}

pub spec fn repeats_no_look(ways: [Candidate]) -> Bool {
  ways.all_distinct(way => (way.look.tile.id, way.look.picture))
}
