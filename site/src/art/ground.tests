import ../rules/picture { Side, border_pixel }

fn border(ground: Ground, side: Side, seed: u8) -> List<Ink> {
  var rng = random.new(seed)
  drawing = ground.draw(false, edit rng)
  List.filled_by(16, along => drawing[border_pixel(side, along).index()])
}

test "a border depends only on its own two corners" (
  cover: Cover,
  a: [Bool; 4],
  b: [Bool; 2],
  seeds: [u8; 2],
) {
  wanted = border(Ground { cover, corners: a }, :north, seeds[0])
  expect border(Ground { cover, corners: [b[0], b[1], a[0], a[1]] }, :south, seeds[1]) == wanted
  expect border(Ground { cover, corners: [a[0], b[0], a[1], b[1]] }, :west, seeds[1]) == wanted
  backward = border(Ground { cover, corners: [b[0], a[1], b[1], a[0]] }, :east, seeds[1])
  expect backward.reversed() == wanted
}
