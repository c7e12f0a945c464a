// A scene as it's stored, where a tile is just its id.
import json { Json }
import ./look { Look }
import ./palette { Palette }
import ./scene { Cell, Column, Row, Scene, all_cells, all_cells_has_each_once }
import ./tile { Tile }
import ./turn { Turn }

data Placement { column: Column, row: Row, tile_id: Int, turn: Turn, palette: Palette }
Placement is Json

pub type Saved { placements: List<Placement> }
pub Saved is Json

pub fn Saved.of(scene: Scene) -> Saved {
  claim records(result, scene)

  proof all_cells_has_each_once()
  Saved { placements: all_cells.filter_map(cell => placement_of(try scene.at(cell), cell)) }
}

fn placement_of(look: Look, cell: Cell) -> Placement {
  Placement {
    column: cell.column,
    row: cell.row,
    tile_id: look.tile.id,
    turn: look.turn,
    palette: look.palette,
  }
}

// Stored text can say anything. A tile that's unknown, or used in a way that its artist doesn't
// permit, leaves a hole.
pub fn Saved.restore(self, tiles: [Frozen<Tile>]) -> Scene {
  claim every cell: Cell {
    if result.at(cell) is some(look) { tiles.has(look.tile) }
  }

  // One entry never costs another its cell.
  claim every placed in @placements {
    if is_usable(placed, tiles) {
      result.at(Cell { column: placed.column, row: placed.row }) is not none
    }
  }

  // The page shows only what it has saved and restored, so every placing relies on this.
  claim every original: Scene {
    if records(self, original) and is_made_of(original, tiles) {
      every cell: Cell { result.at(cell) == original.at(cell) }
    }
  }

  var scene = Scene()
  for at, placed in @placements {
    invariant every original: Scene {
      if records(self, original) and is_made_of(original, tiles) {
        (every cell: Cell {
          scene.at(cell) is none or scene.at(cell) == original.at(cell)
        })
          and (every done in @placements[..at] {
            scene.at(Cell { column: done.column, row: done.row }) is not none
          })
      }
    }

    tile = tiles.first_where(each => each.id == placed.tile_id) else continue
    cell = Cell { column: placed.column, row: placed.row }
    scene.put(cell, Look.of(tile, placed.turn, placed.palette))
  }

  scene
}

spec fn is_usable(placed: Placement, tiles: [Frozen<Tile>]) -> Bool {
  tiles.all_distinct(tile => tile.id) and any tile in tiles {
    tile.id == placed.tile_id and tile.permits(placed.turn, placed.palette)
  }
}

// Each tile in the scene has a placement, and each placement describes the tile in its cell.
spec fn records(saved: Saved, scene: Scene) -> Bool {
  (every placed in saved.placements {
    scene.at(Cell { column: placed.column, row: placed.row }) is some(look)
      and look.tile.id == placed.tile_id
      and look.turn == placed.turn
      and look.palette == placed.palette
  })
    and (every cell: Cell {
      scene.at(cell) is none or any placed in saved.placements {
        placed.column == cell.column and placed.row == cell.row
      }
    })
}

spec fn is_made_of(scene: Scene, tiles: [Frozen<Tile>]) -> Bool {
  tiles.all_distinct(tile => tile.id) and every cell: Cell {
    if scene.at(cell) is some(look) { tiles.has(look.tile) }
  }
}
