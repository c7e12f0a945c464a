import ./picture { Pixel, last }

// The eight ways to lay a square down. A flip counts as a turn.
pub table Turn   | label: Str {
  unturned       | "Not turned"
  right          | "Turned right"
  half           | "Turned halfway"
  left           | "Turned left"
  mirrored       | "Mirrored"
  flipped        | "Flipped"
  mirrored_left  | "Mirrored, turned left"
  mirrored_right | "Mirrored, turned right"
}

// Returns the pixel of the drawing that shows at `shown` once the tile is turned.
pub fn Turn.source(self, shown: Pixel) -> Pixel {
  (x, y) = (shown.x, shown.y)
  match self {
    :unturned => Pixel { x, y }
    :right => Pixel { x: y, y: last - x }
    :half => Pixel { x: last - x, y: last - y }
    :left => Pixel { x: last - y, y: x }
    :mirrored => Pixel { x: last - x, y }
    :flipped => Pixel { x, y: last - y }
    :mirrored_left => Pixel { x: y, y: x }
    :mirrored_right => Pixel { x: last - y, y: last - x }
  }
}

// Where a pixel of the drawing goes, when the tile makes a quarter turn clockwise.
spec fn quarter(pixel: Pixel) -> Pixel { Pixel { x: last - pixel.y, y: pixel.x } }

// Where it goes when left and right change places.
spec fn mirror(pixel: Pixel) -> Pixel { Pixel { x: last - pixel.x, y: pixel.y } }

// Each turn moves the pixels as its label says.
pub proof fn turns_match_their_labels(drawn: Pixel) {
  claim Turn.unturned.source(drawn) == drawn
  claim Turn.right.source(quarter(drawn)) == drawn
  claim Turn.half.source(quarter(quarter(drawn))) == drawn
  claim Turn.left.source(quarter(quarter(quarter(drawn)))) == drawn
  claim Turn.mirrored.source(mirror(drawn)) == drawn
  claim Turn.flipped.source(quarter(quarter(mirror(drawn)))) == drawn
  claim Turn.mirrored_left.source(quarter(quarter(quarter(mirror(drawn))))) == drawn
  claim Turn.mirrored_right.source(quarter(mirror(drawn))) == drawn
}
