// The grid that tiles are placed in.
import ./look { Look }
import ./picture { Side }

pub const columns = 16
pub const rows = 9
pub const cell_count = columns * rows

pub type Column = Int where 0 <= it < columns
pub type Row = Int where 0 <= it < rows
pub data Cell { column: Column, row: Row }

// They go row by row, from the top left.
pub const all_cells: List<Cell> =
  List.filled_by(cell_count, index => { Cell { column: index % columns, row: index / columns } })

pub fn Cell.index(self) -> Int { @row * columns + @column }

// A cell is named as in a spreadsheet, so the top left one is A1.
pub fn Cell.name(self) -> Text { "{Char('A' + u8(@column))}{@row + 1}" }

pub fn names_of(cells: [Cell]) -> Text { cells.map(cell => cell.name()).join(", ") }

// Returns none past the scene's edge.
pub fn Cell.beside(self, side: Side) -> Cell? {
  claim every other: Cell { (result == other) == lies_beside(self, side, other) }

  match side {
    :north => Cell { column: @column, row: try Row.of(@row - 1) }
    :east => Cell { column: try Column.of(@column + 1), row: @row }
    :south => Cell { column: @column, row: try Row.of(@row + 1) }
    :west => Cell { column: try Column.of(@column - 1), row: @row }
  }
}

// Whether `other` is the next cell from `cell` on that side. North is up, and nothing wraps round.
pub spec fn lies_beside(cell: Cell, side: Side, other: Cell) -> Bool {
  (across, down) = (other.column - cell.column, other.row - cell.row)
  match side {
    :north => across == 0 and down == -1
    :east => across == 1 and down == 0
    :south => across == 0 and down == 1
    :west => across == -1 and down == 0
  }
}

pub type Scene { looks: List<Look?> } where looks.size == cell_count

pub fn Scene.new() -> Scene {
  claim every cell: Cell { result.at(cell) is none }

  Scene { looks: List.filled(cell_count, none) }
}

pub fn Scene.at(self, cell: Cell) -> read Look? { @looks[cell.index()] }

pub fn Scene.is_hole(self, cell: Cell) -> Bool { @at(cell) is none }

// Whether the cell has that tile and those pixels, whatever their turn and palette are called.
pub fn Scene.shows(self, cell: Cell, look: Look) -> Bool {
  @at(cell) is some(placed) and look.has_same_tile_and_pixels(placed)
}

pub spec fn Scene.tile_count(self) -> Int { @looks.count(look => look is not none) }

pub fn Scene.holes(self) -> List<Cell> {
  claim every cell: Cell { result.has(cell) == (@at(cell) is none) }
  claim is_in_reading_order(result)

  proof all_cells_has_each_once()
  all_cells.filter(cell => @is_hole(cell))
}

// No cell comes twice in such a list, so its size is a true count.
pub spec fn is_in_reading_order(cells: [Cell]) -> Bool {
  every later in 0..cells.size {
    every earlier in 0..later { cells[earlier].index() < cells[later].index() }
  }
}

pub proof fn all_cells_has_each_once() {
  claim every cell: Cell { all_cells.has(cell) }
  claim is_in_reading_order(all_cells)

  prove every cell: Cell { all_cells[cell.index()] == cell }
}

pub fn Scene.neighbor(self, cell: Cell, side: Side) -> read Look? { @at(try cell.beside(side)) }

pub fn Scene.neighbor_count(self, cell: Cell) -> Int {
  Side.all.count(side => @neighbor(cell, side) is not none)
}

// Putting none makes a hole.
pub fn Scene.put(edit self, cell: Cell, take look: Look?) {
  claim @at(cell) == look
  claim every other: Cell { other == cell or @at(other) == (old self).at(other) }

  @looks[cell.index()] = look
}

pub fn Scene.after_putting(self, cell: Cell, look: Look?) -> Scene {
  claim result.at(cell) == look
  claim every other: Cell { other == cell or result.at(other) == @at(other) }

  var after = self
  after.put(cell, look)
  after
}
