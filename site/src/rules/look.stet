// A look is one way that a tile can appear: in one turn and one palette.
import ./palette { Palette }
import ./picture { Picture, Pixel, pixel_count, tile_size }
import ./tile { Tile }
import ./turn { Turn }

// Everything that's offered or placed is a Look, and only this file can make one.
pub type Look {
  pub readonly tile: Frozen<Tile>,
  pub readonly turn: Turn,
  pub readonly palette: Palette,
  pub readonly picture: Frozen<Picture>,
}
  claim if @tile.is_upright { @turn == :unturned }
  claim @palette == @tile.palette or @tile.swaps.has(@palette)
  claim @picture == paint(@tile, @turn, @palette)

// Returns none if the tile's artist doesn't permit it.
pub fn Look.of(tile: Frozen<Tile>, turn: Turn, palette: Palette) -> Look? {
  claim (result is not none) == tile.permits(turn, palette)
  claim if result is some(look) {
    look.tile == tile and look.turn == turn and look.palette == palette
  }

  if not tile.permits(turn, palette) { return none }
  Look { tile, turn, palette, picture: Frozen.of(paint(tile, turn, palette)) }
}

pub fn Look.is_turned(self) -> Bool { @turn != :unturned }
pub fn Look.is_swapped(self) -> Bool { @palette != @tile.palette }

// A file may name a picture by another turn or palette than the one that it's listed under.
pub fn Look.has_same_tile_and_pixels(self, other: Look) -> Bool {
  @tile == other.tile and @picture == other.picture
}

// The same picture, under the first turn that gives it. That's the one that `looks_of` keeps.
pub fn Look.plainest(self) -> Look {
  claim result.tile == @tile and result.palette == @palette and result.picture == @picture

  for turn in Turn.all {
    if Look.of(@tile, turn, @palette) is some(look) and look.picture == @picture { return look }
  }

  self
}

fn paint(tile: Tile, turn: Turn, palette: Palette) -> Picture {
  claim every shown: Pixel {
    source = turn.source(shown)
    result[shown.y * tile_size + shown.x]
      == palette.color(tile.drawing[source.y * tile_size + source.x])
  }

  var picture: Picture = [0; pixel_count]
  for index in 0..pixel_count {
    source = turn.source(Pixel.at(index))
    picture[index] = palette.color(tile.drawing[source.index()])
  }

  picture
}

// Returns the looks of a whole library, which is what the page searches.
pub fn all_looks(tiles: [Frozen<Tile>]) -> List<Look> {
  claim every look in result { tiles.has(look.tile) }
  claim if tiles.all_distinct(tile => tile.id) { has_no_twins(result) }
  claim every tile in tiles {
    every turn in Turn.all {
      every palette: Palette {
        if tile.permits(turn, palette) {
          any look in result {
            look.tile == tile and look.picture == paint(tile, turn, palette)
          }
        }
      }
    }
  }

  var looks = List<Look>()
  for tile in tiles { looks.append(looks_of(tile)) }
  looks
}

// No tile shows the same picture twice.
pub spec fn has_no_twins(looks: [Look]) -> Bool {
  looks.all_distinct(look => (look.tile.id, look.picture))
}

// Returns each different picture that the tile may show. Of several that are the same, the one
// that's kept is in the tile's own palette if possible, and then unturned if possible.
pub fn looks_of(tile: Frozen<Tile>) -> List<Look> {
  claim every look in result { look.tile == tile }
  claim every later in 0..result.size {
    every earlier in 0..later { result[earlier].picture != result[later].picture }
  }

  claim every palette: Palette { has_every_turn(result, tile, palette) }

  // The tile as it was drawn comes first, so switching off turns and swaps never hides it.
  claim result.first() is some(look) and look.turn == :unturned and look.palette == tile.palette

  var looks = List<Look>()
  add_turns(edit looks, tile, tile.palette)
  for palette in tile.swaps { add_turns(edit looks, tile, palette) }
  looks
}

fn add_turns(edit looks: List<Look>, tile: Frozen<Tile>, palette: Palette) {
  claim has_every_turn(looks, tile, palette)
  claim if (old looks).size > 0 { looks.first() == (old looks).first() }
  claim if (old looks).is_empty() and palette == tile.palette {
    looks.first() is some(first) and first.turn == :unturned and first.palette == palette
  }

  claim every other: Palette {
    if has_every_turn(old looks, tile, other) { has_every_turn(looks, tile, other) }
  }

  for turn in Turn.all {
    look = Look.of(tile, turn, palette) else continue
    if not looks.any(other => other.picture == look.picture) { looks.push(look) }
  }
}

spec fn has_every_turn(looks: [Look], tile: Tile, palette: Palette) -> Bool {
  every turn in Turn.all {
    if tile.permits(turn, palette) {
      any look in looks { look.picture == paint(tile, turn, palette) }
    }
  }
}

// Whatever turn and palette a file gives a tile, just one of the looks that are listed is taken for
// it, and that has its pixels.
pub proof fn just_one_counts_as_placed(placed: Look) {
  spec listed = looks_of(placed.tile)
  claim any look in listed { look.has_same_tile_and_pixels(placed) }
  claim every later in 0..listed.size {
    every earlier in 0..later {
      not (listed[earlier].has_same_tile_and_pixels(placed)
        and listed[later].has_same_tile_and_pixels(placed))
    }
  }

  claim every look: Look {
    if look.has_same_tile_and_pixels(placed) {
      look.tile == placed.tile and look.picture == placed.picture
    }
  }
}

// Whatever its turn is called, no pixel of an upright tile ever moves.
pub proof fn upright_pixels_stay_put(look: Look) {
  claim if look.tile.is_upright {
    every index in 0..pixel_count {
      look.picture[index] == look.palette.color(look.tile.drawing[index])
    }
  }

  prove every index in 0..pixel_count {
    shown = Pixel { x: index % tile_size, y: index / tile_size }
    Turn.unturned.source(shown) == shown and shown.y * tile_size + shown.x == index
  }
}
