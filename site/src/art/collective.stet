// Generates the library. Each artist draws most of the designs, with habits of their own, and it's
// the habits that make near fits.
import random { Rng }
import ../rules/palette { Ink, Palette }
import ../rules/picture { Pixel, Side, border_pixel, last }
import ../rules/tile { Artist, Drawing, Tile }
import ./designs { Design, designs }
import ./ways { draw_river, draw_road }

pub type Habit = tidy | untextured | wide_roads | wide_beaches | narrow_rivers | stray_pixels

data Style { palette: Palette, swaps: List<Palette>, habit: Habit, share: F64 = 0.85 }

// Ines has drawn every design by the book, so each of them has one tile that's sure to join.
table style_of(artist: Artist) -> Style {
  :bram  => Style { palette: :autumn, swaps: [:summer, :winter], habit: :wide_roads }
  :ines  => Style { palette: :summer, swaps: [:autumn, :winter, :spring], habit: :tidy, share: 1.0 }
  :kofi  => Style { palette: :summer, swaps: [:autumn, :spring], habit: :stray_pixels }
  :odile => Style { palette: :summer, swaps: [], habit: :wide_beaches }
  :priya => Style { palette: :spring, swaps: [:summer, :autumn], habit: :narrow_rivers }
  :yuki  => Style { palette: :winter, swaps: [:summer, :spring], habit: :untextured }
}

const library_seed = 1986

// It returns the same tiles every time.
pub fn draw_library() -> List<Frozen<Tile>> {
  var tiles = List<Frozen<Tile>>()
  for number, design in designs {
    for artist in Artist.all {
      id = number * Artist.all.size + Int(artist)
      var rng = random.stream(library_seed, id)
      if rng.chance(style_of(artist).share) {
        tiles.push(Frozen.of(draw_tile(id, design, artist, edit rng)))
      }
    }
  }

  tiles
}

fn draw_tile(id: Int, design: Design, artist: Artist, edit rng: Rng) -> Tile {
  style = style_of(artist)
  Tile {
    id: :generated(id),
    name: design.name,
    artist,
    terrain: design.terrain,
    drawing: draw(design, style.habit, edit rng),
    palette: style.palette,
    swaps: style.swaps,
    is_upright: design.sprite?.is_upright else false,
  }
}

pub fn draw(design: Design, habit: Habit, edit rng: Rng) -> Drawing {
  var drawing = design.ground.draw(habit == :wide_beaches, edit rng)
  draw_road(edit drawing, design.roads, if habit == :wide_roads { 3.0 } else { 2.0 }, edit rng)
  draw_river(edit drawing, design.rivers, if habit == :narrow_rivers { 2.0 } else { 3.0 }, edit rng)
  if habit != :untextured { add_texture(edit drawing, edit rng) }
  if design.sprite is some(sprite) { sprite.stamp(edit drawing) }
  if habit == :stray_pixels { add_strays(edit drawing, edit rng) }
  drawing
}

// Scatters short dashes over flat color, inside the border.
fn add_texture(edit drawing: Drawing, edit rng: Rng) {
  for _ in 0..rng.between(3, 5) {
    at = Pixel { x: rng.between(1, last - 2), y: rng.between(1, last - 1) }.index()
    if drawing[at] == drawing[at + 1] {
      ink = fleck_on(drawing[at])
      drawing[at..at + 2].fill(ink)
    }
  }
}

fn add_strays(edit drawing: Drawing, edit rng: Rng) {
  for _ in 0..rng.between(0, 3) {
    at = border_pixel(Side.all[rng.below(4)], rng.between(0, last)).index()
    drawing[at] = fleck_on(drawing[at])
  }
}

table fleck_on(ink: Ink) -> Ink {
  :grass => :grass_light
  :water => :shallow
  :deep  => :shelf
  :stone => :stone_light
  :leaf  => :leaf_light
  :dirt  => :dirt_dark
  else   => ink
}
