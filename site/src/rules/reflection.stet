// Mirroring or flipping a whole scene.
import ./fit { disagrees }
import ./look { Look }
import ./palette { Palette }
import ./picture { Picture, Pixel, Side }
import ./scene { Cell, Scene, all_cells, all_cells_has_each_once, columns, rows }
import ./tile { Tile }
import ./turn { Turn }

// Mirroring swaps left and right, and flipping swaps top and bottom.
pub type Reflection = mirror | flip

pub fn Reflection.of_cell(self, cell: Cell) -> Cell {
  claim if self == :mirror { result.column + cell.column == 15 and result.row == cell.row }
  claim if self == :flip { result.row + cell.row == 8 and result.column == cell.column }

  match self {
    :mirror => Cell { column: columns - 1 - cell.column, row: cell.row }
    :flip => Cell { column: cell.column, row: rows - 1 - cell.row }
  }
}

spec fn Reflection.of_pixel(self, pixel: Pixel) -> Pixel {
  match self {
    :mirror => Pixel { x: 15 - pixel.x, y: pixel.y }
    :flip => Pixel { x: pixel.x, y: 15 - pixel.y }
  }
}

// It's the same tile in the same palette, and each pixel has crossed over unless it's upright.
spec fn Reflection.turns(self, before: Look, after: Look) -> Bool {
  if before.tile.is_upright { return after == before }
  after.tile == before.tile and after.palette == before.palette and every pixel: Pixel {
    after.picture[pixel.index()] == before.picture[@of_pixel(pixel).index()]
  }
}

// A hole stays a hole, and a tile is turned to suit.
spec fn Reflection.carries(self, from: Look?, to: Look?) -> Bool {
  before = from else return to is none
  to is some(after) and @turns(before, after)
}

// The one turn that does the same as `turn` and then the reflection.
table turn_after(reflection: Reflection, turn: Turn) -> Turn {
  :mirror | :unturned       => :mirrored
  :mirror | :right          => :mirrored_left
  :mirror | :half           => :flipped
  :mirror | :left           => :mirrored_right
  :mirror | :mirrored       => :unturned
  :mirror | :flipped        => :half
  :mirror | :mirrored_left  => :right
  :mirror | :mirrored_right => :left
  :flip   | :unturned       => :flipped
  :flip   | :right          => :mirrored_right
  :flip   | :half           => :mirrored
  :flip   | :left           => :mirrored_left
  :flip   | :mirrored       => :half
  :flip   | :flipped        => :unturned
  :flip   | :mirrored_left  => :left
  :flip   | :mirrored_right => :right
}

// An upright tile is never turned, even if a road or a coast then fails to join.
fn Reflection.of_look(self, look: Look) -> Look {
  claim @turns(look, result)

  if look.tile.is_upright { return look }
  turned = Look.of(look.tile, turn_after(self, look.turn), look.palette)
    else panic("a tile that isn't upright may take any turn")
  turned.plainest()
}

pub fn Reflection.of_scene(self, scene: Scene) -> Scene {
  claim every cell: Cell { @carries(scene.at(@of_cell(cell)), result.at(cell)) }

  var reflected = Scene()
  for at, cell in all_cells {
    invariant every other: Cell {
      if other.index() < at {
        @carries(scene.at(@of_cell(other)), reflected.at(other))
      } else {
        reflected.at(other) is none
      }
    }

    look = scene.at(@of_cell(cell)) else continue
    reflected.put(cell, @of_look(look))
  }

  reflected
}

// The turns aren't compared, since a file that was edited by hand may give a picture another name.
pub fn are_equal_but_for_turn_names(scene: Scene, other: Scene) -> Bool {
  claim result == (every cell: Cell { shown_at(scene, cell) == shown_at(other, cell) })

  proof all_cells_has_each_once()
  all_cells.all(cell => match (scene.at(cell), other.at(cell)) {
    (some(a), some(b)) => a.tile == b.tile and a.palette == b.palette and a.picture == b.picture
    (none, none) => true
    else => false
  })
}

spec fn shown_at(scene: Scene, cell: Cell) -> (Frozen<Tile>, Palette, Frozen<Picture>)? {
  look = try scene.at(cell)
  (look.tile, look.palette, look.picture)
}

// Doing it twice gives back every hole, tile, palette and pixel.
pub proof fn twice_gives_it_back(how: Reflection, scene: Scene) {
  claim are_equal_but_for_turn_names(how.of_scene(how.of_scene(scene)), scene)

  once = how.of_scene(scene)
  twice = how.of_scene(once)
  prove every cell: Cell { shown_at(twice, cell) == shown_at(scene, cell) } by {
    if scene.at(cell) is some(first)
        and once.at(how.of_cell(cell)) is some(second)
        and twice.at(cell) is some(third) {
      a_look_comes_back(how, first, second, third)
    }
  }
}

proof fn a_look_comes_back(how: Reflection, first: Look, second: Look, third: Look) {
  require how.turns(first, second) and how.turns(second, third)
  claim third.picture == first.picture

  prove every index in 0..256 {
    pixel = Pixel { x: index % 16, y: index / 16 }
    how.of_pixel(how.of_pixel(pixel)) == pixel
      and third.picture[pixel.index()] == first.picture[pixel.index()]
  }
}

// Away from upright tiles, no seam is made or mended: the same pixels disagree as before.
pub proof fn seams_carry_on(how: Reflection, scene: Scene, cell: Cell, pixel: Pixel) {
  require every side: Side {
    if scene.neighbor(cell, side) is some(neighbor) { not neighbor.tile.is_upright }
  }

  spec (next, across) = (how.of_scene(scene), how.of_cell(cell))
  claim if scene.at(cell) is some(before) and not before.tile.is_upright {
    next.at(across) is some(after)
      and disagrees(next, across, after.picture, how.of_pixel(pixel))
        == disagrees(scene, cell, before.picture, pixel)
  }

  // A pixel is compared only with the one that it touches, in each of the four neighbors.
  moves_pixel(how, scene, next, cell.column, cell.row - 1, Pixel { x: pixel.x, y: 15 })
  moves_pixel(how, scene, next, cell.column + 1, cell.row, Pixel { x: 0, y: pixel.y })
  moves_pixel(how, scene, next, cell.column, cell.row + 1, Pixel { x: pixel.x, y: 0 })
  moves_pixel(how, scene, next, cell.column - 1, cell.row, Pixel { x: 15, y: pixel.y })
  moves_pixel(how, scene, next, cell.column, cell.row, pixel)
}

proof fn moves_pixel(
  how: Reflection,
  scene: Scene,
  next: Scene,
  column: Int,
  row: Int,
  pixel: Pixel,
) {
  require next == how.of_scene(scene)
  claim if 0 <= column < columns and 0 <= row < rows {
    cell = Cell { column, row }
    match scene.at(cell) {
      none => next.at(how.of_cell(cell)) is none
      some(before) => next.at(how.of_cell(cell)) is some(after)
        and (before.tile.is_upright
          or after.picture[how.of_pixel(pixel).index()] == before.picture[pixel.index()])
    }
  }
}
