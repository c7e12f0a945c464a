// The lie of the land. Each border depends only on the two corners at its ends, and is the same
// from either direction. That's why tiles that were drawn apart can join, even when turned.
import math { tau }
import random { Rng }
import ../rules/palette { Ink }
import ../rules/picture { Pixel, last, pixel_count }
import ../rules/tile { Drawing }

// Land and depths spread over open water, and the others over grass.
pub type Cover = land | depths | woods | rock | crops

// The corners are those that the cover reaches: top left, top right, bottom left, bottom right.
pub data Ground { cover: Cover, corners: [Bool; 4] }

pub data Point { x: F64, y: F64 }

// Returns the distance to the nearest point, or a long way if there are none.
pub fn nearest(points: [Point], pixel: Pixel) -> F64 {
  var least = 1000.0
  for point in points {
    (across, down) = (F64(pixel.x) - point.x, F64(pixel.y) - point.y)
    least = min(least, across * across + down * down)
  }

  least.sqrt()
}

pub fn Ground.draw(self, has_wide_beach: Bool, edit rng: Rng) -> Drawing {
  ripple = Ripple { across: 9.0 * rng.float(), down: 9.0 * rng.float(), phase: tau * rng.float() }
  crowns = @tree_crowns(edit rng)
  var drawing: Drawing = [:grass; pixel_count]
  for index in 0..pixel_count {
    pixel = Pixel.at(index)
    height = @height(pixel, ripple)
    drawing[index] = match @cover {
      :land => shore_ink(height, has_wide_beach)
      :depths => depths_ink(height)
      :rock => rock_ink(height)
      :woods => woods_ink(crowns, pixel, height)
      :crops => @crops_ink(pixel)
    }
  }

  drawing
}

// A wave that makes a contour look drawn by hand.
data Ripple { across: F64, down: F64, phase: F64 }

// It's 100 at a covered corner and 0 at a bare one. The ripple dies away at the border.
fn Ground.height(self, pixel: Pixel, ripple: Ripple) -> Int {
  (u, v) = (F64(pixel.x) / F64(last), F64(pixel.y) / F64(last))
  weights = [(1.0 - u) * (1.0 - v), u * (1.0 - v), (1.0 - u) * v, u * v]
  var height = 0.0
  for corner, is_covered in @corners {
    if is_covered { height += weights[corner] }
  }

  // The bulge rounds off a lone corner, whether it's covered or bare.
  bulge = [0.0, 0.11, 0.0, -0.11, 0.0][@corners.count(is_covered => is_covered)]
  wave = 0.09 * (ripple.across * u + ripple.down * v + ripple.phase).sin()
  height += (bulge + wave) * 4.0 * (u * (1.0 - u) * v * (1.0 - v)).sqrt()
  (height * 100.0).round().to_int_clamped(0, 100)
}

table shore_ink(height: Int, has_wide_beach: Bool) -> Ink {
  0..=17  | _     => :water
  18..=30 | _     => :shallow
  31..=37 | _     => :foam
  38..=57 | _     => :sand
  58..=70 | true  => :sand
  58..=63 | false => :grass_dark
  71..=76 | true  => :grass_dark
  _       | _     => :grass
}

table depths_ink(height: Int) -> Ink {
  0..=36  => :water
  37..=63 => :shelf
  else    => :deep
}

table rock_ink(height: Int) -> Ink {
  0..=30  => :grass
  31..=37 => :grass_dark
  38..=50 => :stone_dark
  51..=57 => :stone_light
  else    => :stone
}

// A tree stands on each covered corner, between each two of them, and near the middle.
fn Ground.tree_crowns(self, edit rng: Rng) -> List<Point> {
  spots = [(-0.5, -0.5), (15.5, -0.5), (-0.5, 15.5), (15.5, 15.5)]
  covered = [0, 1, 2, 3].filter(corner => @corners[corner]).map(corner => spots[corner])
  var crowns = List<Point>()
  if covered.size >= 3 {
    crowns.push(Point { x: 6.5 + 2.0 * rng.float(), y: 6.5 + 2.0 * rng.float() })
  }

  for first, (x, y) in covered {
    for (other_x, other_y) in covered[first..] {
      if x == other_x or y == other_y {
        crowns.push(Point { x: (x + other_x) / 2.0, y: (y + other_y) / 2.0 })
      }
    }
  }

  crowns
}

fn woods_ink(crowns: [Point], pixel: Pixel, height: Int) -> Ink {
  distance = nearest(crowns, pixel)
  if distance < 2.0 { return :leaf_light }
  if distance < 3.9 { return :leaf }
  if distance < 5.0 or height > 65 { return :leaf_dark }
  if distance < 6.0 { :grass_dark } else { :grass }
}

// A field is square, and has a plant every four pixels and a path round it.
fn Ground.crops_ink(self, pixel: Pixel) -> Ink {
  (x, y) = (Int(pixel.x), Int(pixel.y))
  reaches = [max(x, y), max(last - x, y), max(x, last - y), max(last - x, last - y)]
  reach = [0, 1, 2, 3].filter(corner => @corners[corner]).map(corner => reaches[corner]).min()
  match reach else last {
    0..=7 => if x % 4 is 1 | 2 and y % 4 is 1 | 2 { :crop_dark } else { :crop }
    8 => :dirt_dark
    9 => :grass_dark
    else => :grass
  }
}
