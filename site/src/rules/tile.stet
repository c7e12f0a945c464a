// A tile as its artist drew it, with what they allow to be done to it.
import json { Json }
import ./palette { Ink, Palette }
import ./picture { pixel_count }
import ./turn { Turn }

pub table Artist | label: Str {
  bram           | "Bram"
  ines           | "Ines"
  kofi           | "Kofi"
  odile          | "Odile"
  priya          | "Priya"
  yuki           | "Yuki"
}

pub table Terrain | label: Str {
  coast           | "Coast"
  crag            | "Crag"
  farm            | "Farm"
  forest          | "Forest"
  meadow          | "Meadow"
  river           | "River"
  road            | "Road"
  sea             | "Sea"
  village         | "Village"
}

// The inks go row by row, from the top left.
pub type Drawing = [Ink; pixel_count]

// A generated tile has a number. One that's drawn in the page has a digest of all that it is, so
// its id means the same in every browser.
pub type TileId = generated(Int) | drawn(Text)

pub fn TileId.text(self) -> Text {
  match self {
    :generated(number) => "{number}"
    :drawn(digest) => digest
  }
}

pub data Tile {
  id: TileId,
  name: Text,
  artist: Artist,
  terrain: Terrain,
  drawing: Drawing,
  palette: Palette,      // The one that it was drawn in.
  swaps: List<Palette>,  // The others that it may be recolored to.
  is_upright: Bool,
}

pub Tile is Json

pub fn Tile.is_drawn(self) -> Bool { @id is :drawn(_) }

pub fn Tile.permits(self, turn: Turn, palette: Palette) -> Bool {
  claim if @is_upright and turn != :unturned { not result }
  claim if palette != @palette and not @swaps.has(palette) { not result }

  // Nothing else is refused, or a tile that fits would never be offered.
  claim if turn == :unturned or not @is_upright {
    (if palette == @palette { result }) and every swap in @swaps {
      if palette == swap { result }
    }
  }

  (turn == :unturned or not @is_upright) and (palette == @palette or @swaps.has(palette))
}
