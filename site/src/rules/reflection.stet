// Mirroring or flipping a whole scene.
import ./look { Look }
import ./scene { Cell, Scene, all_cells, columns, rows }
import ./turn { Turn }

// Mirroring swaps left and right, and flipping swaps top and bottom.
pub type Reflection = mirror | flip

pub fn Reflection.of_cell(self, cell: Cell) -> Cell {
  match self {
    :mirror => Cell { column: columns - 1 - cell.column, row: cell.row }
    :flip => Cell { column: cell.column, row: rows - 1 - cell.row }
  }
}

// The one turn that does the same as `turn` and then the reflection.
table turn_after(reflection: Reflection, turn: Turn) -> Turn {
  :mirror | :unturned       => :mirrored
  :mirror | :right          => :mirrored_left
  :mirror | :half           => :flipped
  :mirror | :left           => :mirrored_right
  :mirror | :mirrored       => :unturned
  :mirror | :flipped        => :half
  :mirror | :mirrored_left  => :right
  :mirror | :mirrored_right => :left
  :flip   | :unturned       => :flipped
  :flip   | :right          => :mirrored_right
  :flip   | :half           => :mirrored
  :flip   | :left           => :mirrored_left
  :flip   | :mirrored       => :half
  :flip   | :flipped        => :unturned
  :flip   | :mirrored_left  => :left
  :flip   | :mirrored_right => :right
}

// An upright tile is never turned, even if a road or a coast then fails to join.
fn Reflection.of_look(self, look: Look) -> Look {
  if look.tile.is_upright { return look }
  turned = Look.of(look.tile, turn_after(self, look.turn), look.palette)
    else panic("a tile that isn't upright may take any turn")
  turned.plainest()
}

pub fn Reflection.of_scene(self, scene: Scene) -> Scene {
  var reflected = Scene()
  for cell in all_cells {
    look = scene.at(@of_cell(cell)) else continue
    reflected.put(cell, @of_look(look))
  }

  reflected
}

// The turns aren't compared, since a file that was edited by hand may give a picture another name.
pub fn are_alike(scene: Scene, other: Scene) -> Bool {
  all_cells.all(cell => match (scene.at(cell), other.at(cell)) {
    (some(a), some(b)) => a.tile == b.tile and a.palette == b.palette and a.picture == b.picture
    (none, none) => true
    else => false
  })
}
