import ./samples { dotted, numbered, scene_with }

test "a scene comes back as it was saved" (placed: List<(Cell, Turn, Palette)>) {
  tile = dotted([(2, 0)], id: 7, swaps: Palette.all)
  var scene = Scene()
  for (cell, turn, palette) in placed { scene.put(cell, Look.of(tile, turn, palette)) }
  expect Saved.read(Saved.of(scene).text())?.restore([dotted([]), tile])
    == Restored { scene, left_out: 0, holes: [] }
}

test "a stored scene can't turn an upright tile, or name one that isn't there" {
  placements = [
    Placement { column: 0, row: 0, tile_id: 0, turn: :half, palette: :summer },
    Placement { column: 1, row: 0, tile_id: 9, turn: :unturned, palette: :summer },
  ]
  expect Saved { placements }.restore([dotted([(2, 0)], is_upright: true)]).scene == Scene()
}

test "a scene that was stored by the first version is still read" {
  text =
    `{"placements":[{"column":15,"row":8,"tile_id":7,"turn":"mirrored_left","palette":"winter"}]}`
  tile = dotted([(2, 0)], id: 7, swaps: [:winter])
  scene = Saved.read(text)?.restore([tile]).scene else panic("it wasn't read")
  expect scene
    == Scene().after_putting(Cell { column: 15, row: 8 }, Look.of(tile, :mirrored_left, :winter))
  expect Saved.of(scene).text() == text
}

const in_a1 = `{"column":0,"row":0,"tile_id":0,"turn":"unturned","palette":"summer"}`

test "an entry of any wrong shape costs only itself, and its cell is named if it has one" {
  in_b1 = in_a1.replace(`"column":0`, `"column":1`)
  (entry, holes) = each(
    (in_b1.replace(`"unturned"`, "3"), "B1"),
    (in_b1.replace(`"summer"`, "null"), "B1"),
    (in_b1.replace(`"tile_id":0,`, ""), "B1"),
    (in_b1.replace(`"tile_id":0`, `"tile_id":99999999999999999999`), "B1"),
    (in_b1.replace(`"row":0`, `"row":0.5`), ""),
    (in_a1.replace("summer", "winter"), ""),
    (Text("null"), ""),
  )
  saved = Saved.read("\{\"placements\":[{in_a1},{entry}]}") else panic("it wasn't read")
  restored = saved.restore([dotted([])])
  expect restored.scene == scene_with([(0, 0, dotted([]))]) and restored.left_out == 1
  expect restored.holes.map(hole => hole.name()).join(" ") == holes
}

test "wherever a scene's text is cut short, it isn't taken for a smaller scene" {
  text = Saved.of(scene_with([(0, 0, dotted([])), (1, 0, dotted([]))])).text()
  for size in 0..text.size { expect Saved.read(text.first_bytes(size)) is none }
}

test "a file carries each drawn tile of its scene once, and is as it was before if there are none" {
  plain = scene_with([(0, 0, dotted([]))])
  expect file_text(plain) == "\{\"placements\":[{in_a1}]}"

  (first, second) = (numbered(1), numbered(2))
  scene = scene_with([(0, 0, dotted([])), (1, 0, first), (2, 0, second), (3, 0, first)])
  opened = Saved.read(file_text(scene))?.open([dotted([])]) else panic("it wasn't read")
  expect opened.restored == Restored { scene, left_out: 0, holes: [] }
  expect opened.carried.drawn.tiles == [first, second] and opened.carried.left_out() == 0
  expect file_text(scene).split_text("Sample 1").size == 2
}

test "damage to a file's drawn tile costs its cells, and damage to an entry doesn't cost its tile" {
  (first, second) = (numbered(1), numbered(2))
  text = file_text(scene_with([(0, 0, first), (1, 0, second), (2, 0, first)]))
  (sound, damaged, holes, kept) = each(
    (`"Sample 1"`, `"Sample 3"`, "A1 C1", 1),
    (`"Sample 1"`, "null", "A1 C1", 1),
    (`"drawn":[{"id"`, `"drawn":7,"other":[{"id"`, "A1 B1 C1", 0),
    (`"column":1,`, `"column":1,"tile_id":0,`, "B1", 2),
    (`"column":1,`, `"column":99,`, "", 2),
  )
  opened = Saved.read(text.replace(sound, damaged))?.open([dotted([])]) else panic("it wasn't read")
  expect opened.restored.holes.map(hole => hole.name()).join(" ") == holes
  expect opened.carried.drawn.tiles.size == kept and opened.carried.damaged == Int(kept < 2)
}
