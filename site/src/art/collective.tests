import crc
import ../rules/look { Look, looks_of }
import ../rules/turn { Turn }

test "the library has hundreds of tiles, and a name and an artist pick out one" {
  tiles = draw_library()
  expect tiles.size == 335
  expect Set.of(tiles.map(tile => tile.id)).size == tiles.size
  expect Set.of(tiles.map(tile => "{tile.name} {tile.artist.name}")).size == tiles.size
}

const seen_from_the_side: List<Text> = [
  "Barn", "Buoy", "Camp", "Cottage", "Inn", "Lighthouse", "Mine", "Oak", "Old stones", "Peak",
  "Pine", "Sailboat", "Scarecrow", "Sheep", "Toadstools", "Watchtower", "Well", "Whale", "Windmill",
]

test "whatever is seen from the side is upright, and nothing else is" {
  tiles = draw_library()
  for tile in tiles {
    expect (tile.name, tile.is_upright) == (tile.name, seen_from_the_side.has(tile.name))
  }

  for name in seen_from_the_side { expect tiles.any(tile => tile.name == name) }
}

// Taking a swap away would leave holes in the saved scenes that use it.
test "each artist's tiles have the palettes that the artist permits" {
  permissions = draw_library().map(tile => {
    "{tile.artist.label}: {tile.palette.name} to {tile.swaps.map(swap => swap.name).join(" ")}"
  })

  expect Set.of(permissions) == Set.of([
    "Bram: autumn to summer winter",
    "Ines: summer to autumn winter spring",
    "Kofi: summer to autumn spring",
    "Odile: summer to ",
    "Priya: spring to summer autumn",
    "Yuki: winter to summer spring",
  ])
}

// Of the ways that give one picture, only one is kept. If it needed a turn or a swap that another
// doesn't, switching those off would hide a fit.
test "each picture is kept in its plainest look" {
  for tile in draw_library() {
    looks = looks_of(tile)
    for turn in Turn.all {
      for palette in Palette.all {
        way = Look.of(tile, turn, palette) else continue
        kept = looks.first_where(look => look.picture == way.picture) else panic("it's missing")
        expect way.is_turned() or not kept.is_turned()
        expect way.is_swapped() or not kept.is_swapped()
      }
    }
  }
}

// If this fails, scenes that people have saved may look different, or no longer join.
test "the tiles haven't changed" {
  var sum: u32 = 0
  for tile in draw_library() {
    sum = crc.crc32(sum, concat(["{tile.id.text()}", tile.drawing.map(ink => u8(Int(ink)))]))
  }

  expect sum == 2489532636
}

// Designs that are added later have higher ids, and don't change the sum below.
const first_unpublished_id = 390

// A scene is saved as ids and the names of turns and palettes. This sums what each of those is
// restored to, so it covers the colors and the permissions too. Don't update it lightly.
test "whatever a saved scene can name still looks the same, and has the same title" {
  var sum: u32 = 0
  for tile in draw_library()
      .filter(each => each.id is :generated(id) and id < first_unpublished_id) {
    sum = crc.crc32(sum, "{tile.id.text()} {tile.name} {tile.artist.label} {tile.terrain.label}")
    for turn in Turn.all {
      for palette in Palette.all {
        look = Look.of(tile, turn, palette) else continue
        var bytes = concat(["{turn.name} {palette.name} {look.is_swapped()}"])
        for color in look.picture { bytes.put_be32(color) }
        sum = crc.crc32(sum, bytes)
      }
    }
  }

  expect sum == 227098819
}
