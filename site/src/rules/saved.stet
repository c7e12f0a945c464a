// A scene as it's stored or kept in a file, where a tile is just its id.
import json { Json }
import ./drawn { Drawn, is_sound }
import ./look { Look }
import ./palette { Palette }
import ./saved_tiles { RestoredTiles, SavedTiles }
import ./scene { Cell, Column, Row, Scene, all_cells, all_cells_has_each_once, cell_count }
import ./tile { Tile, TileId }
import ./turn { Turn }

// It has one of the two ids.
data Placement {
  column: Column,
  row: Row,
  tile_id: Int? = none,
  drawn_id: Text? = none,
  turn: Turn,
  palette: Palette,
}

Placement is Json

fn Placement.cell(self) -> Cell { Cell { column: @column, row: @row } }

fn Placement.id(self) -> TileId? {
  match (@tile_id, @drawn_id) {
    (some(number), none) => :generated(number)
    (none, some(digest)) => :drawn(digest)
    else => none
  }
}

// What the page writes. Only a file has `drawn`, since the browser stores those tiles apart.
data Document { placements: List<Placement>, drawn: List<Frozen<Tile>>? = none }
Document is Json { is_saved = true }

// `illegible` has an item for each entry that isn't a placement: its cell, if it names one.
pub type Saved {
  placements: List<Placement>,
  pub readonly illegible: List<Cell?> = [],
  carried: SavedTiles = SavedTiles {},
}

// A slot asks for this, though the page reads and writes by the two functions below.
pub Saved is Json {
  skip illegible
  skip carried
}

pub fn Saved.text(self) -> Text { json.encode(Document { placements: @placements }) }

pub fn file_text(scene: Scene) -> Text {
  claim Saved.read(result) is some(saved)
    and records(saved, scene)
    and saved.carried == SavedTiles { tiles: drawn_tiles_in(scene) }

  used = drawn_tiles_in(scene)
  drawn = if used.is_empty() { none } else { some(used) }
  json.encode(Document { placements: Saved.of(scene).placements, drawn })
}

fn drawn_tiles_in(scene: Scene) -> List<Frozen<Tile>> {
  claim every tile: Frozen<Tile> { result.has(tile) == (tile.is_drawn() and uses(scene, tile)) }
  claim result.size <= cell_count and result.all_distinct(tile => tile)

  proof all_cells_has_each_once()
  var used = List<Frozen<Tile>>()
  for at, cell in all_cells {
    invariant every done in all_cells[..at] {
      if scene.at(done) is some(look) and look.tile.is_drawn() { used.has(look.tile) }
    }

    look = scene.at(cell) else continue
    if look.tile.is_drawn() and not used.has(look.tile) { used.push(look.tile) }
  }

  used
}

// Returns none if the text isn't a scene at all.
pub fn Saved.read(text: Str) -> Saved? {
  document = json.try_decode<Document>(text) else return salvage(text)
  Saved { placements: document.placements, carried: SavedTiles { tiles: document.drawn else [] } }
}

data Entries is Json { placements: List<json.RawJson>, drawn: json.RawJson? = none }
data Position is Json { column: Int, row: Int }

fn Position.cell(self) -> Cell? {
  Cell { column: try Column.of(@column), row: try Row.of(@row) }
}

// Reads an entry at a time, so that a damaged one doesn't cost the rest.
fn salvage(text: Str) -> Saved? {
  parts = try json.try_decode<Entries>(text)
  entries = parts.placements

  // A list in which nothing has a position is a list of something else.
  if not entries.is_empty() and entries.all(entry => position_in(entry) is none) { return none }

  var saved = Saved { placements: [] }
  if parts.drawn is some(list) { saved.carried = SavedTiles.salvage(list) }
  for entry in entries {
    if json.try_decode<Placement>(entry.text()) is some(placed) {
      saved.placements.push(placed)
    } else {
      saved.illegible.push(position_in(entry)?.cell())
    }
  }

  saved
}

fn position_in(entry: json.RawJson) -> Position? { json.try_decode<Position>(entry.text()) }

pub fn Saved.of(scene: Scene) -> Saved {
  claim records(result, scene)

  proof all_cells_has_each_once()
  placements = all_cells.filter_map(cell => placement_of(try scene.at(cell), cell))

  // Taking `records` a part at a time keeps the search short.
  prove placements.all_distinct(placed => placed.cell())
  prove every placed in placements { shows(scene, placed) }
  Saved { placements }
}

fn placement_of(look: Look, cell: Cell) -> Placement {
  claim result.id() == look.tile.id and result.cell() == cell
  claim result.turn == look.turn and result.palette == look.palette

  Placement {
    column: cell.column,
    row: cell.row,
    tile_id: if look.tile.id is :generated(number) { number } else { none },
    drawn_id: if look.tile.id is :drawn(digest) { digest } else { none },
    turn: look.turn,
    palette: look.palette,
  }
}

// `holes` has the cells that are holes because an entry was left out.
pub data Restored { scene: Scene, left_out: Int, holes: List<Cell> }

// Stored text can say anything. An entry is left out if its tile is unknown, or is used in a way
// that its artist doesn't permit, or if a later one takes its cell.
pub fn Saved.restore(self, tiles: [Frozen<Tile>]) -> Restored {
  claim every cell: Cell {
    if result.scene.at(cell) is some(look) { tiles.has(look.tile) }
  }

  // One entry never costs another its cell.
  claim every placed in @placements {
    if is_usable(placed, tiles) { result.scene.at(placed.cell()) is not none }
  }

  // Each tile comes from the last usable entry for its cell.
  claim has_last_usable(result.scene, @placements, tiles)

  // Each entry is either a tile of the scene or is counted as left out.
  claim result.left_out + result.scene.tile_count() == @placements.size + @illegible.size
  claim every cell: Cell {
    result.holes.has(cell) == (result.scene.at(cell) is none and has_entry_for(self, cell))
  }

  // If there's nothing to report, nothing was lost.
  claim if result.left_out == 0 {
    @illegible.is_empty() and every placed in @placements { shows(result.scene, placed) }
  }

  // The page shows only what it has saved and restored, so every placing relies on this.
  claim every original: Scene {
    if records(self, original) and is_made_of(original, tiles) {
      result.left_out == 0 and every cell: Cell { result.scene.at(cell) == original.at(cell) }
    }
  }

  var scene = Scene(), left_out = @illegible
  for at, placed in @placements {
    invariant has_last_usable(scene, @placements[..at], tiles)
    invariant left_out.size + scene.tile_count() == at + @illegible.size
    invariant every hole: Cell {
      if scene.at(hole) is none {
        left_out.has(hole)
          == (@illegible.has(hole) or any done in @placements[..at] { done.cell() == hole })
      }
    }

    invariant if left_out.is_empty() {
      @illegible.is_empty() and every done in @placements[..at] { shows(scene, done) }
    }

    invariant every original: Scene {
      if records(self, original) and is_made_of(original, tiles) {
        left_out.is_empty()
          and (every cell: Cell {
            scene.at(cell) is none or scene.at(cell) == original.at(cell)
          })
          and (every done in @placements[..at] { scene.at(done.cell()) is not none })
      }
    }

    (cell, look) = (placed.cell(), placed.look(tiles))
    if look is none or not scene.is_hole(cell) { left_out.push(cell) }
    if look is not none { scene.put(cell, look) }
  }

  holes = scene.holes().filter(hole => left_out.has(hole))
  Restored { scene, left_out: left_out.size, holes }
}

pub data Opened { restored: Restored, carried: RestoredTiles }

// A file is opened from its own tiles and the generated ones, so it's the same in every browser.
pub fn Saved.open(self, generated: [Frozen<Tile>]) -> Opened {
  carried = @carried.restore()
  Opened { restored: @restore(carried.drawn.tiles + generated), carried }
}

fn Placement.look(self, tiles: [Frozen<Tile>]) -> Look? {
  id = try @id()
  Look.of(try tiles.first_where(tile => tile.id == id), @turn, @palette)
}

spec fn is_usable(placed: Placement, tiles: [Frozen<Tile>]) -> Bool {
  tiles.all_distinct(tile => tile.id) and any tile in tiles {
    placed.id() == tile.id and tile.permits(placed.turn, placed.palette)
  }
}

spec fn shows(scene: Scene, placed: Placement) -> Bool {
  scene.at(Cell { column: placed.column, row: placed.row }) is some(look)
    and placed.id() == look.tile.id
    and look.turn == placed.turn
    and look.palette == placed.palette
}

spec fn has_last_usable(scene: Scene, placements: [Placement], tiles: [Frozen<Tile>]) -> Bool {
  every cell: Cell {
    scene.at(cell) is none or any at in 0..placements.size {
      placements[at].cell() == cell
        and shows(scene, placements[at])
        and every later in at + 1..placements.size {
          placements[later].cell() != cell or not is_usable(placements[later], tiles)
        }
    }
  }
}

spec fn has_entry_for(saved: Saved, cell: Cell) -> Bool {
  saved.illegible.has(cell) or any placed in saved.placements { placed.cell() == cell }
}

// Each tile in the scene has one entry, and each entry describes the tile in its cell.
spec fn records(saved: Saved, scene: Scene) -> Bool {
  saved.illegible.is_empty()
    and saved.placements.all_distinct(placed => placed.cell())
    and (every placed in saved.placements { shows(scene, placed) })
    and (every cell: Cell {
      scene.at(cell) is none or any placed in saved.placements {
        placed.column == cell.column and placed.row == cell.row
      }
    })
}

spec fn is_made_of(scene: Scene, tiles: [Frozen<Tile>]) -> Bool {
  tiles.all_distinct(tile => tile.id) and every cell: Cell {
    if scene.at(cell) is some(look) { tiles.has(look.tile) }
  }
}

// A scene's text, in a file or in storage, opens as that scene, with nothing to report.
pub proof fn opens_as_it_was_saved(scene: Scene, tiles: [Frozen<Tile>]) {
  claim if is_made_of(scene, tiles) {
    Saved.read(Saved.of(scene).text()) is some(saved)
      and saved.restore(tiles).left_out == 0
      and every cell: Cell { saved.restore(tiles).scene.at(cell) == scene.at(cell) }
  }
}

spec fn uses(scene: Scene, tile: Frozen<Tile>) -> Bool {
  any cell: Cell { scene.at(cell) is some(look) and look.tile == tile }
}

spec fn are_generated(tiles: [Frozen<Tile>]) -> Bool {
  tiles.all_distinct(tile => tile.id) and every tile in tiles { not tile.is_drawn() }
}

spec fn is_same(scene: Scene, other: Scene) -> Bool {
  every cell: Cell { scene.at(cell) == other.at(cell) }
}

// A file opens as its scene, with nothing to report, and carries just the drawn tiles that it uses.
pub proof fn file_opens_as_it_was_saved(scene: Scene, drawn: Drawn, generated: [Frozen<Tile>]) {
  require are_generated(generated) and every tile in drawn.tiles { is_sound(tile) }
  require every cell: Cell {
    if scene.at(cell) is some(look) { drawn.tiles.has(look.tile) or generated.has(look.tile) }
  }

  claim Saved.read(file_text(scene)) is some(saved) and gives_back(saved.open(generated), scene)

  if Saved.read(file_text(scene)) is some(saved) {
    used = drawn_tiles_in(scene)
    prove every tile in used { drawn.tiles.has(tile) }
    carried = saved.carried.restore()
    prove carried.surplus == 0 and carried.damaged == 0
    prove is_made_of(scene, carried.drawn.tiles + generated)
  }
}

spec fn gives_back(opened: Opened, scene: Scene) -> Bool {
  is_same(opened.restored.scene, scene)
    and opened.restored.left_out == 0
    and opened.carried.damaged == 0
    and opened.carried.surplus == 0
    and every tile: Frozen<Tile> {
      opened.carried.drawn.tiles.has(tile) == (tile.is_drawn() and uses(scene, tile))
    }
}

// Whatever a browser holds, if it takes in an opened file's tiles, it can store that file's scene
// and show it unchanged.
pub proof fn any_browser_shows_it(saved: Saved, held: Drawn, generated: [Frozen<Tile>]) {
  require are_generated(generated)
  claim if saved.open(generated) returns opened
      and held.after_adding(opened.carried.drawn.tiles) is some(after) {
    is_made_of(opened.restored.scene, after.tiles.reversed() + generated)
  }
}
