// The tile that mends Harbor village, where Stream by Kofi at H6 leaves nothing to fit I6.
import ../rules/drawn { sealed }
import ../rules/samples { as_drawn }
import ../rules/scene { Cell, Scene }
import ../rules/tile { Tile }
import ./generated { generated, harbor }

pub const h6 = Cell { column: 7, row: 5 }
pub const i6 = Cell { column: 8, row: 5 }

pub fn tuft() -> Frozen<Tile> {
  var tile = Tile { ..generated("Grass", :ines).value, name: "Tuft", swaps: [] }
  tile.drawing[16] = :grass_light
  Frozen.of(sealed(tile))
}

pub fn harbor_with_stream() -> Scene {
  harbor().after_putting(h6, as_drawn(generated("Stream", :kofi)))
}

pub fn harbor_with_tuft() -> Scene { harbor_with_stream().after_putting(i6, as_drawn(tuft())) }
