// A scene in a file, which carries its drawn tiles with it.
part of saved

pub fn file_text(scene: Scene) -> Text {
  claim Saved.read(result) is some(saved)
    and records(saved, scene)
    and saved.carried == SavedTiles { tiles: drawn_tiles_in(scene) }

  used = drawn_tiles_in(scene)
  drawn = if used.is_empty() { none } else { some(used) }
  json.encode(Document { placements: Saved.of(scene).placements, drawn })
}

fn drawn_tiles_in(scene: Scene) -> List<Frozen<Tile>> {
  claim every tile: Frozen<Tile> { result.has(tile) == (tile.is_drawn() and uses(scene, tile)) }
  claim result.size <= cell_count and result.all_distinct(tile => tile)

  proof all_cells_has_each_once()
  var used = List<Frozen<Tile>>()
  for at, cell in all_cells {
    invariant every done in all_cells[..at] {
      if scene.at(done) is some(look) and look.tile.is_drawn() { used.has(look.tile) }
    }

    look = scene.at(cell) else continue
    if look.tile.is_drawn() and not used.has(look.tile) { used.push(look.tile) }
  }

  used
}

pub data Opened { restored: Restored, carried: RestoredTiles }

// A file is opened from its own tiles and the generated ones, so it's the same in every browser.
pub fn Saved.open(self, generated: [Frozen<Tile>]) -> Opened {
  carried = @carried.restore()
  Opened { restored: @restore(carried.drawn.tiles + generated), carried }
}

spec fn uses(scene: Scene, tile: Frozen<Tile>) -> Bool {
  any cell: Cell { scene.at(cell) is some(look) and look.tile == tile }
}

spec fn are_generated(tiles: [Frozen<Tile>]) -> Bool {
  tiles.all_distinct(tile => tile.id) and every tile in tiles { not tile.is_drawn() }
}

spec fn are_equal_in_every_cell(scene: Scene, other: Scene) -> Bool {
  every cell: Cell { scene.at(cell) == other.at(cell) }
}

spec fn gives_back(opened: Opened, scene: Scene) -> Bool {
  are_equal_in_every_cell(opened.restored.scene, scene)
    and opened.restored.left_out == 0
    and opened.carried.damaged == 0
    and opened.carried.surplus == 0
    and every tile: Frozen<Tile> {
      opened.carried.drawn.tiles.has(tile) == (tile.is_drawn() and uses(scene, tile))
    }
}

// A file opens as its scene, with nothing to report, and carries just the drawn tiles that it uses.
pub proof fn file_opens_as_it_was_saved(scene: Scene, drawn: Drawn, generated: [Frozen<Tile>]) {
  require are_generated(generated) and every tile in drawn.tiles { is_sound(tile) }
  require every cell: Cell {
    if scene.at(cell) is some(look) { drawn.tiles.has(look.tile) or generated.has(look.tile) }
  }

  claim Saved.read(file_text(scene)) is some(saved) and gives_back(saved.open(generated), scene)

  if Saved.read(file_text(scene)) is some(saved) {
    used = drawn_tiles_in(scene)
    prove every tile in used { drawn.tiles.has(tile) }
    carried = saved.carried.restore()
    prove carried.surplus == 0 and carried.damaged == 0
    prove is_made_of(scene, carried.drawn.tiles + generated)
  }
}

// Whatever a browser holds, if it takes in an opened file's tiles, it can store that file's scene
// and show it unchanged.
pub proof fn any_browser_shows_it(saved: Saved, held: Drawn, generated: [Frozen<Tile>]) {
  require are_generated(generated)
  claim if saved.open(generated) returns opened
      and held.after_adding(opened.carried.drawn.tiles) is some(after) {
    is_made_of(opened.restored.scene, after.tiles.reversed() + generated)
  }
}
