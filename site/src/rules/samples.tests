// Small hand-made tiles for the tests of the rules.
import ./look { Look }
import ./palette { Ink, Palette }
import ./tile { Artist, Drawing, Terrain, Tile }

// A summer tile of one ink, with a red dot at each (x, y).
pub fn dotted(
  dots: [(Int, Int)],
  ground: Ink = :grass,
  id: Int = 0,
  artist: Artist = :ines,
  terrain: Terrain = :meadow,
  swaps: [Palette] = [],
  is_upright: Bool = false,
) -> Frozen<Tile> {
  var drawing: Drawing = [ground; 256]
  for (x, y) in dots { drawing[y * 16 + x] = :red }
  name = "Sample {id}"
  Frozen.of(Tile { id, name, artist, terrain, drawing, palette: :summer, swaps, is_upright })
}

pub fn as_drawn(tile: Frozen<Tile>) -> Look {
  Look.of(tile, :unturned, tile.palette) else panic("a tile may always be used as it was drawn")
}
