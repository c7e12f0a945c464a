// The tiles that have been drawn in the page.
import codec
import sha256
import unicode
import ./palette { Palette }
import ./scene { Cell, Scene, all_cells, all_cells_has_each_once }
import ./tile { Tile }
import ./turn { Turn }

pub const most_drawn = 200
pub const longest_name = 24

pub fn is_name(text: Str) -> Bool {
  1 <= text.char_count() <= longest_name and unicode.trim(text) == text
}

// Gives a tile the id that its pixels and details call for. Its swaps are put in order first, so
// that there's one way to say the same thing.
pub fn sealed(tile: Tile) -> Tile {
  claim result.is_drawn() and result == Tile { ..tile, id: result.id, swaps: result.swaps }
  claim every turn: Turn {
    every palette: Palette { result.permits(turn, palette) == tile.permits(turn, palette) }
  }

  swaps = Palette.all.filter(palette => palette != tile.palette and tile.swaps.has(palette))
  tidy = Tile { ..tile, swaps }
  Tile { ..tidy, id: :drawn(digest(tidy)) }
}

// Saved tiles are checked against this, so it must never change. Only the name can hold a line
// break, and it comes last, so no two tiles give the same lines.
fn digest(tile: Tile) -> Text {
  lines: List<Text> = [
    "{tile.artist.name} {tile.terrain.name} {tile.is_upright} {tile.palette.name}",
    tile.swaps.map(palette => palette.name).join(" "),
    tile.drawing.map(ink => ink.name).join(" "),
    tile.name,
  ]
  codec.hex(sha256.sha256(lines.join("\n")))
}

// A tile that has changed in any way since it was drawn no longer matches its id.
pub fn is_sound(tile: Tile) -> Bool {
  claim if result { tile.is_drawn() }

  is_name(tile.name) and sealed(tile) == tile
}

// The drawn tiles that one browser holds, from the oldest.
pub type Drawn { pub readonly tiles: List<Frozen<Tile>> }
  claim @tiles.size <= 200
  claim @tiles.all_distinct(tile => tile.id)
  claim every tile in @tiles { tile.is_drawn() }

pub fn Drawn.new() -> Drawn { Drawn { tiles: [] } }

pub fn Drawn.is_full(self) -> Bool { @tiles.size == most_drawn }

// Returns false if there's no room. A tile that's here already needs none.
pub fn Drawn.add(edit self, tile: Frozen<Tile>) -> Bool {
  require tile.is_drawn()
  claim result == @tiles.has(tile)
  claim @tiles
    == (if result and not (old @tiles).has(tile) { old @tiles + [tile] } else { old @tiles })
  claim if (old @tiles).size < 200 and every other in old @tiles { other.id != tile.id } { result }

  if @tiles.first_where(other => other.id == tile.id) is some(known) { return known == tile }
  if @is_full() { return false }
  @tiles.push(tile)
  true
}

// Returns none unless there's room for them all.
pub fn Drawn.after_adding(self, tiles: [Frozen<Tile>]) -> Drawn? {
  require every tile in tiles { tile.is_drawn() }

  // No tile is changed or displaced, and no other comes in.
  claim if result is some(after) {
    (every tile in @tiles { after.tiles.has(tile) })
      and (every tile in tiles { after.tiles.has(tile) })
      and (every tile in after.tiles { @tiles.has(tile) or tiles.has(tile) })
  }

  var after = self
  for tile in tiles {
    if not after.add(tile) { return none }
  }

  after
}

pub data InUse { cells: List<Cell> }

// Fails while the scene uses the tile.
pub fn Drawn.after_deleting(self, tile: Frozen<Tile>, scene: Scene) -> Drawn {
  claim fails == (any cell: Cell { scene.at(cell) is some(look) and look.tile == tile })
  claim if succeeds {
    every other: Frozen<Tile> {
      result.tiles.has(other) == (@tiles.has(other) and other != tile)
    }
  }

  proof all_cells_has_each_once()
  cells = all_cells.filter(cell => scene.at(cell) is some(look) and look.tile == tile)
  if not cells.is_empty() { fail InUse { cells } }
  Drawn { tiles: @tiles.filter(other => other != tile) }
}
