// Whether a picture's borders continue its neighbors' colors.
import ./picture {
  Color, Offset, Picture, Pixel, Side, border_pixel, edge_of, last, opposite, tile_size,
}
import ./scene { Cell, Scene, columns, rows }

// This is what it means for a pixel to disagree: it touches a pixel of another color in a placed
// neighbor. It's written in plain coordinates, so that it shares no helper with the search.
pub spec fn disagrees(scene: Scene, cell: Cell, picture: Picture, pixel: Pixel) -> Bool {
  (x, y, column, row) = (pixel.x, pixel.y, cell.column, cell.row)
  color = picture[y * tile_size + x]
  (y == 0 and shows_other_than(color, scene, column, row - 1, x, last))
    or (x == last and shows_other_than(color, scene, column + 1, row, 0, y))
    or (y == last and shows_other_than(color, scene, column, row + 1, x, 0))
    or (x == 0 and shows_other_than(color, scene, column - 1, row, last, y))
}

spec fn shows_other_than(color: u32, scene: Scene, column: Int, row: Int, x: Int, y: Int) -> Bool {
  0 <= column < columns
    and 0 <= row < rows
    and scene.at(Cell { column, row }) is some(look)
    and look.picture[y * tile_size + x] != color
}

pub spec fn fits_exactly(scene: Scene, cell: Cell, picture: Picture) -> Bool {
  every pixel: Pixel { not disagrees(scene, cell, picture, pixel) }
}

// Returns the pixels of `picture` that would disagree in `cell`, whatever is there now. A corner is
// listed once, even if it disagrees with two neighbors.
pub fn clashes(scene: Scene, cell: Cell, picture: Picture) -> List<Pixel> {
  claim every pixel: Pixel { result.has(pixel) == disagrees(scene, cell, picture, pixel) }
  claim has_no_repeats(result)
  claim result.is_empty() == fits_exactly(scene, cell, picture)

  var found = List<Pixel>()
  for side in Side.all { add_clashes(edit found, scene, cell, picture, side) }

  // This repeats the first claim, which without it is proved only by the longer search.
  prove every pixel: Pixel { found.has(pixel) == disagrees(scene, cell, picture, pixel) }

  found
}

fn add_clashes(edit found: List<Pixel>, scene: Scene, cell: Cell, picture: Picture, side: Side) {
  claim every pixel: Pixel {
    found.has(pixel) == ((old found).has(pixel) or disagrees_on(side, scene, cell, picture, pixel))
  }

  claim if has_no_repeats(old found) { has_no_repeats(found) }

  neighbor = scene.neighbor(cell, side) else return
  for along in 0..tile_size {
    invariant every pixel: Pixel {
      found.has(pixel)
        == ((old found).has(pixel)
          or (offset_along(side, pixel) < along
            and disagrees_on(side, scene, cell, picture, pixel)))
    }

    if agrees_at(picture, side, along, neighbor.picture) { continue }
    pixel = border_pixel(side, along)
    if not found.has(pixel) { found.push(pixel) }
  }
}

// This is quicker than `clashes`, since it stops at the first one.
pub fn is_exact(scene: Scene, cell: Cell, picture: Picture) -> Bool {
  claim result == fits_exactly(scene, cell, picture)
  claim result == (every side in Side.all { meets(scene, cell, picture, side) })

  for side in Side.all {
    neighbor = scene.neighbor(cell, side) else continue

    // A mismatch along this side is a pixel that disagrees.
    prove every along in 0..tile_size {
      agrees_at(picture, side, along, neighbor.picture)
        or disagrees(scene, cell, picture, border_pixel(side, along))
    }

    if not joins(picture, side, neighbor.picture) { return false }
  }

  // With all four sides matched, there's no other way to disagree.
  prove every pixel: Pixel { not disagrees(scene, cell, picture, pixel) }

  true
}

fn joins(picture: Picture, side: Side, neighbor: Picture) -> Bool {
  claim result == (edge_of(picture, side) == edge_of(neighbor, opposite(side)))

  for along in 0..tile_size {
    if not agrees_at(picture, side, along, neighbor) { return false }
  }

  true
}

fn agrees_at(picture: Picture, side: Side, along: Offset, neighbor: Picture) -> Bool {
  across = border_pixel(opposite(side), along)
  picture[border_pixel(side, along).index()] == neighbor[across.index()]
}

// Returns the color of each neighbor's pixel that this one touches. A corner may touch two.
pub fn colors_touching(scene: Scene, cell: Cell, pixel: Pixel) -> List<Color> {
  claim every picture: Picture {
    disagrees(scene, cell, picture, pixel)
      == (any color in result { color != picture[pixel.index()] })
  }

  Side.all.filter_map(side => color_touching(scene, cell, pixel, side))
}

fn color_touching(scene: Scene, cell: Cell, pixel: Pixel, side: Side) -> Color? {
  along = if side is :north | :south { pixel.x } else { pixel.y }
  if pixel != border_pixel(side, along) { return none }
  (try scene.neighbor(cell, side)).picture[border_pixel(opposite(side), along).index()]
}

pub spec fn has_no_repeats(pixels: [Pixel]) -> Bool {
  every later in 0..pixels.size {
    every earlier in 0..later { pixels[earlier] != pixels[later] }
  }
}

spec fn offset_along(side: Side, pixel: Pixel) -> Offset {
  if side is :north | :south { pixel.x } else { pixel.y }
}

spec fn disagrees_on(side: Side, scene: Scene, cell: Cell, picture: Picture, pixel: Pixel) -> Bool {
  along = offset_along(side, pixel)
  pixel == border_pixel(side, along)
    and scene.neighbor(cell, side) is some(neighbor)
    and not agrees_at(picture, side, along, neighbor.picture)
}

// An exact fit, said a border at a time.
pub proof fn exact_by_edges(scene: Scene, cell: Cell, picture: Picture) {
  claim fits_exactly(scene, cell, picture)
    == (every side in Side.all { meets(scene, cell, picture, side) })

  prove is_exact(scene, cell, picture) == fits_exactly(scene, cell, picture)
}

pub spec fn meets(scene: Scene, cell: Cell, picture: Picture, side: Side) -> Bool {
  neighbor = scene.neighbor(cell, side) else return true
  edge_of(picture, side) == edge_of(neighbor.picture, opposite(side))
}
