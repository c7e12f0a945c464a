import ./look { looks_of }
import ./samples { dotted, middle, scene_with }
import ./search { search }

// The hole's west neighbor shows it one red pixel, at row 2.
fn found() -> List<Candidate> {
  tiles = [
    dotted([(0, 5), (0, 6)], id: 1, artist: :bram, terrain: :road, is_upright: true),
    dotted([], id: 2, artist: :ines, terrain: :road),
    dotted([(2, 0)], id: 3, artist: :ines, terrain: :farm),
  ]
  search(tiles.flat_map(looks_of), scene_with([(4, 4, dotted([(15, 2)]))]), middle)
}

// Each offer's tile, and how many pixels are off in each of its ways.
fn listed(filters: Filters) -> List<Text> {
  offers(found(), filters)
    .map(offer => "{offer.tile_id}: {offer.ways.map(way => "{way.clashes.size}").join(" ")}")
}

test "the closest come first, and an exact tile's near ways are left out" {
  expect listed(Filters {}) == ["3: 0", "2: 1", "1: 3"]
}

test "the tolerance includes its own number" {
  expect listed(Filters { tolerance: 3 }).size == 3
  expect listed(Filters { tolerance: 2 }) == ["3: 0", "2: 1"]
  expect listed(Filters { tolerance: 0 }) == ["3: 0"]
}

test "without turns, a tile that needs one is only near" {
  expect listed(Filters { allows_turns: false, terrains: [:farm] }) == ["3: 1"]
}

test "choices in one facet add up, and the two facets narrow each other" {
  expect listed(Filters { artists: [:bram, :ines] }).size == 3
  expect listed(Filters { artists: [:ines], terrains: [:road] }) == ["2: 1"]
}

test "a facet's counts follow the other facet, and not its own" {
  counts = facet_counts(found(), Filters { artists: [:bram], terrains: [:road] })
  expect counts.artists == [1, 1, 0, 0, 0, 0]
  expect counts.terrains == [0, 0, 0, 0, 0, 0, 1, 0, 0]
}
