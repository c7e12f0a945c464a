import crc

test "the library has hundreds of tiles, and a name and an artist pick out one" {
  tiles = draw_library()
  expect tiles.size == 335
  expect Set.of(tiles.map(tile => tile.id)).size == tiles.size
  expect Set.of(tiles.map(tile => "{tile.name} {tile.artist.name}")).size == tiles.size
}

test "whatever is seen from the side is upright" {
  for tile in draw_library() {
    if tile.name is "Cottage" | "Sailboat" | "Mine" { expect tile.is_upright }
    if tile.name is "Bridge" | "Beach" { expect not tile.is_upright }
  }
}

// If this fails, scenes that people have saved may look different, or no longer join.
test "the tiles haven't changed" {
  var sum: u32 = 0
  for tile in draw_library() {
    sum = crc.crc32(sum, concat(["{tile.id}", tile.drawing.map(ink => u8(Int(ink)))]))
  }

  expect sum == 2489532636
}
