// The grid that tiles are placed in.
import ./look { Look }
import ./picture { Side }

pub const columns = 16
pub const rows = 9
pub const cell_count = columns * rows

pub type Column = Int where 0 <= it < columns
pub type Row = Int where 0 <= it < rows
pub data Cell { column: Column, row: Row }

// They go row by row, from the top left.
pub const all_cells: List<Cell> =
  List.filled_by(cell_count, index => { Cell { column: index % columns, row: index / columns } })

pub fn Cell.index(self) -> Int { @row * columns + @column }

// A cell is named as in a spreadsheet, so the top left one is A1.
pub fn Cell.name(self) -> Text { "{Char('A' + u8(@column))}{@row + 1}" }

// Returns none past the scene's edge.
pub fn Cell.beside(self, side: Side) -> Cell? {
  match side {
    :north => Cell { column: @column, row: try Row.of(@row - 1) }
    :east => Cell { column: try Column.of(@column + 1), row: @row }
    :south => Cell { column: @column, row: try Row.of(@row + 1) }
    :west => Cell { column: try Column.of(@column - 1), row: @row }
  }
}

pub type Scene { looks: List<Look?> } where looks.size == cell_count

pub fn Scene.new() -> Scene { Scene { looks: List.filled(cell_count, none) } }

pub fn Scene.at(self, cell: Cell) -> read Look? { @looks[cell.index()] }

pub fn Scene.is_hole(self, cell: Cell) -> Bool { @at(cell) is none }

pub fn Scene.holes(self) -> List<Cell> { all_cells.filter(cell => @is_hole(cell)) }

pub fn Scene.neighbor(self, cell: Cell, side: Side) -> read Look? { @at(try cell.beside(side)) }

pub fn Scene.neighbor_count(self, cell: Cell) -> Int {
  Side.all.count(side => @neighbor(cell, side) is not none)
}

// Putting none makes a hole.
pub fn Scene.put(edit self, cell: Cell, take look: Look?) {
  claim @at(cell) == look
  claim every other: Cell { other == cell or @at(other) == (old self).at(other) }

  @looks[cell.index()] = look
}

pub fn Scene.after_putting(self, cell: Cell, look: Look?) -> Scene {
  var after = self
  after.put(cell, look)
  after
}
