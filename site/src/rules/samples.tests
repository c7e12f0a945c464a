// Small hand-made tiles for the tests of the rules.
import ./drawn { sealed }
import ./look { Look }
import ./palette { Ink, Palette }
import ./scene { Cell, Scene }
import ./tile { Artist, Drawing, Terrain, Tile }

// A summer tile of one ink, with a red dot at each (x, y).
pub fn dotted(
  dots: [(Int, Int)],
  ground: Ink = :grass,
  id: Int = 0,
  artist: Artist = :ines,
  terrain: Terrain = :meadow,
  swaps: [Palette] = [],
  is_upright: Bool = false,
) -> Frozen<Tile> {
  var drawing: Drawing = [ground; 256]
  for (x, y) in dots { drawing[y * 16 + x] = :red }
  name = "Sample {id}"
  Frozen.of(Tile {
    id: :generated(id),
    name,
    artist,
    terrain,
    drawing,
    palette: :summer,
    swaps,
    is_upright,
  })
}

pub fn as_drawn(tile: Frozen<Tile>) -> Look {
  Look.of(tile, :unturned, tile.palette) else panic("a tile may always be used as it was drawn")
}

pub const middle = Cell { column: 5, row: 4 }

// A scene with each tile at its (column, row), as it was drawn.
pub fn scene_with(placed: [(Int, Int, Frozen<Tile>)]) -> Scene {
  var scene = Scene()
  for (column, row, tile) in placed { scene.put(Cell { column, row }, as_drawn(tile)) }
  scene
}

// A drawn tile of plain grass. Each number gives another.
pub fn numbered(number: Int) -> Frozen<Tile> { Frozen.of(sealed(dotted([], id: number))) }

// The first `count` of those, from number 0.
pub fn numbered_tiles(count: Int) -> List<Frozen<Tile>> {
  List.filled_by(count, number => numbered(number))
}
