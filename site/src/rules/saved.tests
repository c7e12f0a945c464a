import ./samples { dotted }

test "a scene comes back as it was saved" (placed: List<(Cell, Turn, Palette)>) {
  tile = dotted([(2, 0)], id: 7, swaps: Palette.all)
  var scene = Scene()
  for (cell, turn, palette) in placed { scene.put(cell, Look.of(tile, turn, palette)) }
  read_back = json.decode<Saved>(json.encode(Saved.of(scene)))
  expect read_back.restore([dotted([]), tile]) == scene
}

test "a stored scene can't turn an upright tile, or name one that isn't there" {
  placements = [
    Placement { column: 0, row: 0, tile_id: 0, turn: :half, palette: :summer },
    Placement { column: 1, row: 0, tile_id: 9, turn: :unturned, palette: :summer },
  ]
  expect Saved { placements }.restore([dotted([(2, 0)], is_upright: true)]) == Scene()
}

test "a scene that was stored by the first version is still read" {
  text =
    `{"placements":[{"column":15,"row":8,"tile_id":7,"turn":"mirrored_left","palette":"winter"}]}`
  tile = dotted([(2, 0)], id: 7, swaps: [:winter])
  scene = json.decode<Saved>(text).restore([tile])
  expect scene
    == Scene().after_putting(Cell { column: 15, row: 8 }, Look.of(tile, :mirrored_left, :winter))
  expect json.encode(Saved.of(scene)) == text
}
