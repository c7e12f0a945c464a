// A tile while it's being drawn.
import unicode
import ./borders { best_palette }
import ./drawn { is_name, sealed }
import ./look { Look, looks_of }
import ./palette { Ink, Palette }
import ./picture { Pixel, pixel_count }
import ./scene { Cell, Scene }
import ./search { Candidate, is_truthful }
import ./tile { Artist, Drawing, Terrain, Tile }
import ./turn { Turn }

// `swaps` may have the draft's own palette, so that a tick outlasts a look at that palette.
pub type Draft {
  pub drawing: Drawing,
  pub name: Text,
  pub artist: Artist,
  pub terrain: Terrain,
  pub readonly palette: Palette,
  pub readonly swaps: List<Palette> = [],
  pub readonly is_upright: Bool,
  pub readonly source: Frozen<Tile>?,  // What it's a copy of.
}
  // A copy keeps its source's limits.
  claim if @source is some(tile) {
    (@is_upright or not tile.is_upright)
      and tile.permits(:unturned, @palette)
      and every swap in @swaps { tile.permits(:unturned, swap) }
  }

// A copy of the tile in the cell, or plain grass for a hole.
pub fn Draft.for_cell(scene: Scene, cell: Cell) -> Draft {
  if scene.at(cell) is some(look) { return Draft.copy_of(look) }
  Draft {
    drawing: [:grass; pixel_count],
    name: "",
    artist: :bram,
    terrain: :meadow,
    palette: best_palette(scene, cell),
    is_upright: false,
    source: none,
  }
}

// The copy is drawn in the look's turn and palette. One of a drawn tile starts with all its swaps.
pub fn Draft.copy_of(look: Look) -> Draft {
  claim result.source == look.tile and result.is_upright == look.tile.is_upright
  claim every palette: Palette {
    result.swaps.has(palette) == (look.tile.is_drawn() and look.tile.permits(:unturned, palette))
  }

  claim every pixel: Pixel {
    result.palette.color(result.drawing[pixel.index()]) == look.picture[pixel.index()]
  }

  tile = look.tile
  var drawing = tile.drawing
  for index in 0..pixel_count {
    drawing[index] = tile.drawing[look.turn.source(Pixel.at(index)).index()]
  }

  Draft {
    drawing,
    name: tile.name,
    artist: tile.artist,
    terrain: tile.terrain,
    palette: look.palette,
    swaps: if tile.is_drawn() { [tile.palette] + tile.swaps } else { [] },
    is_upright: tile.is_upright,
    source: tile,
  }
}

pub fn Draft.must_be_upright(self) -> Bool { @source is some(tile) and tile.is_upright }

pub fn Draft.may_have(self, palette: Palette) -> Bool {
  tile = @source else return true
  tile.permits(:unturned, palette)
}

pub fn Draft.set_upright(edit self, is_upright: Bool) {
  @is_upright = is_upright or @must_be_upright()
}

pub fn Draft.set_palette(edit self, palette: Palette) {
  if @may_have(palette) { @palette = palette }
}

pub fn Draft.set_swap(edit self, palette: Palette, is_permitted: Bool) {
  @swaps.retain(other => other != palette)
  if is_permitted and @may_have(palette) { @swaps.push(palette) }
}

// The draft as a tile, whether or not its name will do.
fn Draft.look(self) -> Look {
  claim result.tile.is_drawn()
  claim every pixel: Pixel {
    result.picture[pixel.index()] == @palette.color(@drawing[pixel.index()])
  }

  claim result.tile.is_upright == @is_upright
  claim every palette: Palette {
    result.tile.permits(:unturned, palette) == (palette == @palette or @swaps.has(palette))
  }

  // Nothing can be done to a copy that couldn't be done to its source.
  claim if @source is some(source) {
    every turn: Turn {
      every palette: Palette {
        if result.tile.permits(turn, palette) { source.permits(turn, palette) }
      }
    }
  }

  tile = sealed(Tile {
    id: :drawn(""),
    name: unicode.trim(@name),
    artist: @artist,
    terrain: @terrain,
    drawing: @drawing,
    palette: @palette,
    swaps: @swaps,
    is_upright: @is_upright,
  })

  Look.of(Frozen.of(tile), :unturned, @palette) else panic("a tile may be used as it was drawn")
}

// Unless a box is changed, a retouched drawn tile can do all that its source could, whichever
// palette it's finished in.
pub proof fn retouching_loses_nothing(look: Look, drawing: Drawing, finished_in: Palette) {
  require look.tile.is_drawn()
  claim every turn: Turn {
    every palette: Palette {
      retouched(look, drawing, finished_in).permits(turn, palette)
        == look.tile.permits(turn, palette)
    }
  }
}

spec fn retouched(look: Look, drawing: Drawing, palette: Palette) -> Frozen<Tile> {
  var draft = Draft.copy_of(look)
  draft.drawing = drawing
  draft.set_palette(palette)
  draft.look().tile
}

pub fn Draft.has_name(self) -> Bool { is_name(unicode.trim(@name)) }

// Returns none if its name won't do.
pub fn Draft.finished(self) -> Look? {
  if @has_name() { @look() } else { none }
}

// What the finished tile's card would say. It will be in the library by then, so one of its own
// looks may fill the hole beside it.
pub fn Draft.judge(self, library: [Look], scene: Scene, cell: Cell) -> Candidate {
  claim if @finished() is some(look) { result.look == look }
  claim is_truthful(result, looks_of(result.look.tile) + library, scene, cell)

  look = @look()
  search.judge(looks_of(look.tile) + library, scene, cell, look)
}

// A quick drag is reported only now and then, so this paints the pixels in between too.
pub fn Draft.paint_line(edit self, from: (Int, Int), to: (Int, Int), ink: Ink) {
  (across, down) = (to.0 - from.0, to.1 - from.1)
  steps = max(1, max(across.abs(), down.abs()))
  for step in 0..=steps {
    x = from.0 + (2 * across * step + steps).floor_div(2 * steps)
    y = from.1 + (2 * down * step + steps).floor_div(2 * steps)
    if Pixel.inside(x, y) is some(pixel) { @drawing[pixel.index()] = ink }
  }
}
