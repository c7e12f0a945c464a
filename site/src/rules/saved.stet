// A scene as it's stored, where a tile is just its id.
import json { Json }
import ./look { Look }
import ./palette { Palette }
import ./scene { Cell, Column, Row, Scene, all_cells }
import ./tile { Tile }
import ./turn { Turn }

data Placement { column: Column, row: Row, tile_id: Int, turn: Turn, palette: Palette }
Placement is Json

pub type Saved { placements: List<Placement> }
pub Saved is Json

pub fn Saved.of(scene: Scene) -> Saved {
  Saved { placements: all_cells.filter_map(cell => placement_of(try scene.at(cell), cell)) }
}

fn placement_of(look: Look, cell: Cell) -> Placement {
  Placement {
    column: cell.column,
    row: cell.row,
    tile_id: look.tile.id,
    turn: look.turn,
    palette: look.palette,
  }
}

// Stored text can say anything. A tile that's unknown, or used in a way that its artist doesn't
// permit, leaves a hole.
pub fn Saved.restore(self, tiles: [Frozen<Tile>]) -> Scene {
  var scene = Scene()
  for placed in @placements {
    tile = tiles.first_where(each => each.id == placed.tile_id) else continue
    cell = Cell { column: placed.column, row: placed.row }
    scene.put(cell, Look.of(tile, placed.turn, placed.palette))
  }

  scene
}
