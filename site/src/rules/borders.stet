// Making a drawing's borders continue its neighbors' colors.
import ./fit { colors_touching, disagrees }
import ./palette { Ink, Palette }
import ./picture { Color, Picture, Pixel, all_pixels, pixel_count }
import ./scene { Cell, Scene }
import ./tile { Drawing }

// What the neighbors ask of one pixel, in one palette.
pub type Demand = nothing | ink(Ink) | missing_color | two_colors

// Whether the pixel would be marked if it had this color.
pub spec fn is_wrong(color: Color, scene: Scene, cell: Cell, pixel: Pixel) -> Bool {
  disagrees(scene, cell, [color; pixel_count], pixel)
}

pub spec fn is_beyond(palette: Palette, scene: Scene, cell: Cell, pixel: Pixel) -> Bool {
  every ink: Ink { is_wrong(palette.color(ink), scene, cell, pixel) }
}

pub fn demand_at(scene: Scene, cell: Cell, palette: Palette, pixel: Pixel) -> Demand {
  claim (result == :nothing) == (every color: Color { not is_wrong(color, scene, cell, pixel) })
  claim (result == :two_colors) == (every color: Color { is_wrong(color, scene, cell, pixel) })
  claim (result is :missing_color | :two_colors) == is_beyond(palette, scene, cell, pixel)
  claim if result is :ink(ink) {
    every color: Color {
      is_wrong(color, scene, cell, pixel) == (color != palette.color(ink))
    }
  }

  colors = colors_touching(scene, cell, pixel)
  wanted = colors.first() else return :nothing
  if colors.any(color => color != wanted) { return :two_colors }
  :ink(Ink.all.first_where(ink => palette.color(ink) == wanted) else return :missing_color)
}

// Gives each wrong pixel the color that it touches, where the palette allows.
pub fn match_borders(scene: Scene, cell: Cell, palette: Palette, drawing: Drawing) -> Drawing {
  // Only a marked pixel changes, and none stays marked that any color of the palette could mend.
  claim every pixel: Pixel {
    (before, after) = (drawing[pixel.index()], result[pixel.index()])
    if is_wrong(palette.color(before), scene, cell, pixel)
        and not is_beyond(palette, scene, cell, pixel) {
      not is_wrong(palette.color(after), scene, cell, pixel)
    } else {
      after == before
    }
  }

  var matched = drawing
  for index in 0..pixel_count {
    if demand_at(scene, cell, palette, Pixel.at(index)) is :ink(ink)
        and palette.color(drawing[index]) != palette.color(ink) {
      matched[index] = ink
    }
  }

  matched
}

// A pixel's mark depends on no other pixel of its tile, so mending one never spoils another.
pub proof fn marks_go_by_color(scene: Scene, cell: Cell, picture: Picture, pixel: Pixel) {
  claim disagrees(scene, cell, picture, pixel)
    == is_wrong(picture[pixel.index()], scene, cell, pixel)
}

// How many pixels no drawing in the palette could get right, for each reason.
pub data Unmatchable { missing_color: Int, two_colors: Int }

pub fn unmatchable(scene: Scene, cell: Cell, palette: Palette) -> Unmatchable {
  demands = all_pixels.map(pixel => demand_at(scene, cell, palette, pixel))
  Unmatchable {
    missing_color: demands.count(demand => demand == :missing_color),
    two_colors: demands.count(demand => demand == :two_colors),
  }
}

// The palette that could match the most border pixels. A tie goes to the earlier season.
pub fn best_palette(scene: Scene, cell: Cell) -> Palette {
  best = Palette.all.min_by(palette => unmatchable(scene, cell, palette).missing_color)
  best else panic("there are palettes")
}
