import ./picture { Pixel, last }

// The eight ways to lay a square down. A flip counts as a turn.
pub table Turn   | label: Str {
  unturned       | "Not turned"
  right          | "Turned right"
  half           | "Turned halfway"
  left           | "Turned left"
  mirrored       | "Mirrored"
  flipped        | "Flipped"
  mirrored_left  | "Mirrored, turned left"
  mirrored_right | "Mirrored, turned right"
}

// Returns the pixel of the drawing that shows at `shown` once the tile is turned.
pub fn Turn.source(self, shown: Pixel) -> Pixel {
  (x, y) = (shown.x, shown.y)
  match self {
    :unturned => Pixel { x, y }
    :right => Pixel { x: y, y: last - x }
    :half => Pixel { x: last - x, y: last - y }
    :left => Pixel { x: last - y, y: x }
    :mirrored => Pixel { x: last - x, y }
    :flipped => Pixel { x, y: last - y }
    :mirrored_left => Pixel { x: y, y: x }
    :mirrored_right => Pixel { x: last - y, y: last - x }
  }
}
