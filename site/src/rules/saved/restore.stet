// Laying a scene out from its entries.
part of saved

// `holes` has the cells that are holes because an entry was left out.
pub data Restored { scene: Scene, left_out: Int, holes: List<Cell> }

// Stored text can say anything. An entry is left out if its tile is unknown, or is used in a way
// that its artist doesn't permit, or if a later one takes its cell.
pub fn Saved.restore(self, tiles: [Frozen<Tile>]) -> Restored {
  claim every cell: Cell {
    if result.scene.at(cell) is some(look) { tiles.has(look.tile) }
  }

  // One entry never costs another its cell.
  claim every placed in @placements {
    if is_usable(placed, tiles) { result.scene.at(placed.cell()) is not none }
  }

  // Each tile comes from the last usable entry for its cell.
  claim has_last_usable(result.scene, @placements, tiles)

  // Each entry is either a tile of the scene or is counted as left out.
  claim result.left_out + result.scene.tile_count() == @placements.size + @illegible_cells.size
  claim every cell: Cell {
    result.holes.has(cell) == (result.scene.at(cell) is none and has_entry_for(self, cell))
  }

  // If there's nothing to report, nothing was lost.
  claim if result.left_out == 0 {
    @illegible_cells.is_empty() and every placed in @placements { describes(placed, result.scene) }
  }

  // The page shows only what it has saved and restored, so every placing relies on this.
  claim every original: Scene {
    if records(self, original) and is_made_of(original, tiles) {
      result.left_out == 0 and every cell: Cell { result.scene.at(cell) == original.at(cell) }
    }
  }

  var scene = Scene(), left_out_cells = @illegible_cells
  for at, placed in @placements {
    invariant has_last_usable(scene, @placements[..at], tiles)
    invariant left_out_cells.size + scene.tile_count() == at + @illegible_cells.size
    invariant every hole: Cell {
      if scene.at(hole) is none {
        left_out_cells.has(hole)
          == (@illegible_cells.has(hole) or any done in @placements[..at] { done.cell() == hole })
      }
    }

    invariant if left_out_cells.is_empty() {
      @illegible_cells.is_empty() and every done in @placements[..at] { describes(done, scene) }
    }

    invariant every original: Scene {
      if records(self, original) and is_made_of(original, tiles) {
        left_out_cells.is_empty()
          and (every cell: Cell {
            scene.at(cell) is none or scene.at(cell) == original.at(cell)
          })
          and (every done in @placements[..at] { scene.at(done.cell()) is not none })
      }
    }

    (cell, look) = (placed.cell(), placed.look(tiles))
    if look is none or not scene.is_hole(cell) { left_out_cells.push(cell) }
    if look is not none { scene.put(cell, look) }
  }

  holes = scene.holes().filter(hole => left_out_cells.has(hole))
  Restored { scene, left_out: left_out_cells.size, holes }
}

fn Placement.look(self, tiles: [Frozen<Tile>]) -> Look? {
  id = try @id()
  Look.of(try tiles.first_where(tile => tile.id == id), @turn, @palette)
}

spec fn is_usable(placed: Placement, tiles: [Frozen<Tile>]) -> Bool {
  tiles.all_distinct(tile => tile.id) and any tile in tiles {
    placed.id() == tile.id and tile.permits(placed.turn, placed.palette)
  }
}

spec fn has_last_usable(scene: Scene, placements: [Placement], tiles: [Frozen<Tile>]) -> Bool {
  every cell: Cell {
    scene.at(cell) is none or any at in 0..placements.size {
      placements[at].cell() == cell
        and describes(placements[at], scene)
        and every later in at + 1..placements.size {
          placements[later].cell() != cell or not is_usable(placements[later], tiles)
        }
    }
  }
}

spec fn has_entry_for(saved: Saved, cell: Cell) -> Bool {
  saved.illegible_cells.has(cell) or any placed in saved.placements { placed.cell() == cell }
}

spec fn is_made_of(scene: Scene, tiles: [Frozen<Tile>]) -> Bool {
  tiles.all_distinct(tile => tile.id) and every cell: Cell {
    if scene.at(cell) is some(look) { tiles.has(look.tile) }
  }
}

// A scene's stored text opens as that scene, with nothing to report.
pub proof fn opens_as_it_was_saved(scene: Scene, tiles: [Frozen<Tile>]) {
  claim if is_made_of(scene, tiles) {
    Saved.read(Saved.of(scene).text()) is some(saved)
      and saved.restore(tiles).left_out == 0
      and every cell: Cell { saved.restore(tiles).scene.at(cell) == scene.at(cell) }
  }
}
