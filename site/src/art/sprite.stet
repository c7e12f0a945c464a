// A small picture that's stamped in the middle of a tile, clear of its borders.
import ../rules/palette { Ink }
import ../rules/picture { Pixel, tile_size }
import ../rules/tile { Drawing }

pub data Sprite { letters: Text, is_upright: Bool }

// A house that's seen from the side can't be turned, but a pond that's seen from above can.
pub fn from_the_side(letters: Str) -> Sprite { Sprite { letters, is_upright: true } }
pub fn from_above(letters: Str) -> Sprite { Sprite { letters, is_upright: false } }

pub fn Sprite.stamp(self, edit drawing: Drawing) {
  lines = @letters.lines()
  for y, line in lines {
    for x, letter in line.bytes {
      pixel = Pixel { x: (tile_size - line.size) / 2 + x, y: (tile_size - lines.size) / 2 + y }
      if ink_for(letter) is some(ink) { drawing[pixel.index()] = ink }
    }
  }
}

table ink_for(letter: u8) -> Ink? {
  'a'  => :shallow
  'b'  => :water
  'd'  => :dirt
  'e'  => :petal
  'f'  => :foam
  'g'  => :grass_dark
  'h'  => :white
  'i'  => :leaf_light
  'l'  => :leaf
  'L'  => :leaf_dark
  'n'  => :sand
  'o'  => :outline
  'p'  => :plaster
  'r'  => :roof
  'R'  => :roof_dark
  's'  => :stone
  'S'  => :stone_dark
  't'  => :stone_light
  'w'  => :wood
  'W'  => :wood_dark
  'x'  => :red
  'y'  => :glow
  else => none
}
