// Making a drawing's borders continue its neighbors' colors.
import ./fit { colors_touching }
import ./palette { Ink, Palette }
import ./picture { Pixel, all_pixels, pixel_count }
import ./scene { Cell, Scene }
import ./tile { Drawing }

// What the neighbors ask of one pixel, in one palette.
pub type Demand = nothing | ink(Ink) | missing_color | two_colors

pub fn demand_at(scene: Scene, cell: Cell, palette: Palette, pixel: Pixel) -> Demand {
  colors = colors_touching(scene, cell, pixel)
  wanted = colors.first() else return :nothing
  if colors.any(color => color != wanted) { return :two_colors }
  :ink(Ink.all.first_where(ink => palette.color(ink) == wanted) else return :missing_color)
}

// Gives each wrong pixel the color that it touches, where the palette allows.
pub fn match_borders(scene: Scene, cell: Cell, palette: Palette, drawing: Drawing) -> Drawing {
  var matched = drawing
  for index in 0..pixel_count {
    if demand_at(scene, cell, palette, Pixel.at(index)) is :ink(ink)
        and palette.color(drawing[index]) != palette.color(ink) {
      matched[index] = ink
    }
  }

  matched
}

// How many pixels no drawing in the palette could get right, for each reason.
pub data Unmatchable { missing_color: Int, two_colors: Int }

pub fn unmatchable(scene: Scene, cell: Cell, palette: Palette) -> Unmatchable {
  demands = all_pixels.map(pixel => demand_at(scene, cell, palette, pixel))
  Unmatchable {
    missing_color: demands.count(demand => demand == :missing_color),
    two_colors: demands.count(demand => demand == :two_colors),
  }
}

// The palette that could match the most border pixels. A tie goes to the earlier season.
pub fn best_palette(scene: Scene, cell: Cell) -> Palette {
  best = Palette.all.min_by(palette => unmatchable(scene, cell, palette).missing_color)
  best else panic("there are palettes")
}
