// The format of a scene as it's stored or kept in a file, where a tile is just its id.
import json { Json }
import ./drawn { Drawn, is_sound }
import ./look { Look }
import ./palette { Palette }
import ./saved_tiles { RestoredTiles, SavedTiles }
import ./scene { Cell, Column, Row, Scene, all_cells, all_cells_has_each_once, cell_count }
import ./tile { Tile, TileId }
import ./turn { Turn }

part saved/salvage, saved/restore, saved/file

// It has one of the two ids.
data Placement {
  column: Column,
  row: Row,
  tile_id: Int? = none,
  drawn_id: Text? = none,
  turn: Turn,
  palette: Palette,
}

Placement is Json

fn Placement.cell(self) -> Cell { Cell { column: @column, row: @row } }

fn Placement.id(self) -> TileId? {
  match (@tile_id, @drawn_id) {
    (some(number), none) => :generated(number)
    (none, some(digest)) => :drawn(digest)
    else => none
  }
}

// What the page writes. Only a file has `drawn`, since the browser stores those tiles apart.
data Document { placements: List<Placement>, drawn: List<Frozen<Tile>>? = none }
Document is Json { is_saved = true }

// `illegible_cells` has an item for each entry that isn't a placement: its cell, if it names one.
pub type Saved {
  placements: List<Placement>,
  pub readonly illegible_cells: List<Cell?> = [],
  carried: SavedTiles = SavedTiles {},
}

// A slot asks for this, though the page reads and writes by the two functions below.
pub Saved is Json {
  skip illegible_cells
  skip carried
}

pub fn Saved.text(self) -> Text { json.encode(Document { placements: @placements }) }

// Returns none if the text isn't a scene at all.
pub fn Saved.read(text: Str) -> Saved? {
  document = json.try_decode<Document>(text) else return salvage(text)
  Saved { placements: document.placements, carried: SavedTiles { tiles: document.drawn else [] } }
}

pub fn Saved.of(scene: Scene) -> Saved {
  claim records(result, scene)

  proof all_cells_has_each_once()
  placements = all_cells.filter_map(cell => placement_of(try scene.at(cell), cell))

  // Taking `records` a part at a time keeps the search short.
  prove placements.all_distinct(placed => placed.cell())
  prove every placed in placements { describes(placed, scene) }
  Saved { placements }
}

fn placement_of(look: Look, cell: Cell) -> Placement {
  claim result.id() == look.tile.id and result.cell() == cell
  claim result.turn == look.turn and result.palette == look.palette

  Placement {
    column: cell.column,
    row: cell.row,
    tile_id: if look.tile.id is :generated(number) { number } else { none },
    drawn_id: if look.tile.id is :drawn(digest) { digest } else { none },
    turn: look.turn,
    palette: look.palette,
  }
}

// The entry names the tile, turn and palette that are in its cell.
spec fn describes(placed: Placement, scene: Scene) -> Bool {
  scene.at(Cell { column: placed.column, row: placed.row }) is some(look)
    and placed.id() == look.tile.id
    and look.turn == placed.turn
    and look.palette == placed.palette
}

// Each tile in the scene has one entry, and each entry describes the tile in its cell.
spec fn records(saved: Saved, scene: Scene) -> Bool {
  saved.illegible_cells.is_empty()
    and saved.placements.all_distinct(placed => placed.cell())
    and (every placed in saved.placements { describes(placed, scene) })
    and (every cell: Cell {
      scene.at(cell) is none or any placed in saved.placements {
        placed.column == cell.column and placed.row == cell.row
      }
    })
}
