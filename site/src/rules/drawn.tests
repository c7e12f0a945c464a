import ./palette { Ink }
import ./samples { dotted, numbered, numbered_tiles, scene_with }

test is_name {
  "T"                         => true
  "Old oak"                   => true
  "abcdefghijklmnopqrstuvwx"  => true
  "éééééééééééééééééééééééé"  => true
  "abcdefghijklmnopqrstuvwxy" => false
  ""                          => false
  "   "                       => false
  " Tuft"                     => false
  "Tuft\u{a0}"                => false
}

// The digest was worked out by another program. If this fails, every saved drawn tile is lost.
test "a drawn tile's id never changes" {
  tile = sealed(Tile { ..dotted([(1, 0)], swaps: [:spring, :winter]).value, name: "Tuft é" })
  expect tile.id == :drawn("6d1d5cd6730784548d007b4f5a9495b2d9e2c5ec07f078401a39c0b5f7d737d1")
}

test "the order of its swaps makes no other tile" {
  expect sealed(dotted([], swaps: [:spring, :summer, :autumn, :spring]))
    == sealed(dotted([], swaps: [:autumn, :spring]))
}

test "any other pixel or detail makes another tile, which can't pass for the first" {
  tile = sealed(dotted([]))
  var others = [
    Tile { ..tile, name: "sample 0" },
    Tile { ..tile, artist: :bram },
    Tile { ..tile, terrain: :sea },
    Tile { ..tile, palette: :winter },
    Tile { ..tile, swaps: [:winter] },
    Tile { ..tile, is_upright: true },
  ] + List.filled_by(256, at => Tile { ..tile, drawing: dotted([(at % 16, at / 16)]).drawing })
  expect is_sound(tile) and not others.any(other => is_sound(other))
  expect Set.of((others + [tile]).map(each => sealed(each).id)).size == others.size + 1
}

// Otherwise two drawings could have the same pixels.
test "a palette has 29 different colors" (palette: Palette) {
  expect Set.of(Ink.all.map(ink => palette.color(ink))).size == 29
}

test "there's room for 200 tiles, and then only for those again" {
  tiles = numbered_tiles(201)
  full = Drawn().after_adding(tiles[..200]) else panic("200 fit")
  expect full.tiles == tiles[..200] and full.after_adding(tiles[190..200]) == full
  expect full.after_adding(tiles[200..]) is none
  expect Drawn().after_adding(tiles) is none
}

test "a tile is deleted unless the scene uses it" {
  (used, spare) = (numbered(0), numbered(1))
  drawn = Drawn().after_adding([used, spare]) else panic("two fit")
  scene = scene_with([(1, 0, used), (0, 2, used), (2, 0, dotted([]))])
  expect drawn.after_deleting(spare, scene).tiles == [used]
  expect drawn.after_deleting(used, scene) fails InUse {
    cells: [Cell { column: 1, row: 0 }, Cell { column: 0, row: 2 }],
  }
}
