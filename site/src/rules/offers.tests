import ./look { looks_of }
import ./palette { Palette }
import ./picture { Side }
import ./samples { dotted, middle, scene_with }
import ./search { search }

// The hole's west neighbor shows it one red pixel, at row 2.
fn found() -> List<Candidate> {
  tiles = [
    dotted([(0, 5), (0, 6)], id: 1, artist: :bram, terrain: :road, is_upright: true),
    dotted([], id: 2, artist: :ines, terrain: :road),
    dotted([(2, 0)], id: 3, artist: :ines, terrain: :farm),
  ]
  search(tiles.flat_map(looks_of), scene_with([(4, 4, dotted([(15, 2)]))]), middle)
}

// Each offer's tile, and how many pixels are off in each of its ways.
fn listed(filters: Filters) -> List<Text> {
  offers(found(), filters)
    .map(offer => "{offer.tile_id.text()}: {offer.ways.map(way => "{way.clashes.size}").join(" ")}")
}

test "the closest come first, and an exact tile's near ways are left out" {
  expect listed(Filters {}) == ["3: 0", "2: 1", "1: 3"]
}

test "the tolerance includes its own number" {
  expect listed(Filters { tolerance: 3 }).size == 3
  expect listed(Filters { tolerance: 2 }) == ["3: 0", "2: 1"]
  expect listed(Filters { tolerance: 0 }) == ["3: 0"]
}

test "without turns, a tile that needs one is only near" {
  expect listed(Filters { allows_turns: false, terrains: [:farm] }) == ["3: 1"]
}

test "choices in one facet add up, and the two facets narrow each other" {
  expect listed(Filters { artists: [:bram, :ines] }).size == 3
  expect listed(Filters { artists: [:ines], terrains: [:road] }) == ["2: 1"]
}

test "a facet's counts follow the other facet, and not its own" {
  counts = facet_counts(found(), Filters { artists: [:bram], terrains: [:road] })
  expect counts.artists == [1, 1, 0, 0, 0, 0]
  expect counts.terrains == [0, 0, 0, 0, 0, 0, 1, 0, 0]
}

// Few places and few choices, so that tiles often fit, tie and share a facet.
type Spot = Int where 0 <= it < 8
type Choice = Int where 0 <= it < 3
data Sketch { dots: List<Spot>, artist: Choice, terrain: Choice, is_upright: Bool }
type Sketches = List<Sketch> where it.size <= 8

const spots = [(0, 2), (0, 13), (2, 0), (13, 0), (15, 2), (15, 13), (2, 15), (0, 0)]

fn found_among(sketches: [Sketch]) -> List<Candidate> {
  var tiles = List<Frozen<Tile>>()
  for id, sketch in sketches {
    tiles.push(
      dotted(
        sketch.dots.map(spot => spots[spot]),
        id: id,
        artist: Artist.all[sketch.artist],
        terrain: Terrain.all[sketch.terrain],
        swaps: [:winter],
        is_upright: sketch.is_upright,
      )
    )
  }

  search(tiles.flat_map(looks_of), scene_with([(4, 4, dotted([(15, 2)]))]), middle)
}

test "a choice's count is how many cards it would list" (sketches: Sketches, filters: Filters) {
  candidates = found_among(sketches)
  counts = facet_counts(candidates, filters)
  expect counts.artists == Artist.all.map(
    artist => Int(offers(candidates, Filters { ..filters, artists: [artist] }).size)
  )
  expect counts.terrains == Terrain.all.map(
    terrain => Int(offers(candidates, Filters { ..filters, terrains: [terrain] }).size)
  )
}

fn way_of(id: Int, palette: Palette, dead_ends: [Side]) -> Candidate {
  look =
    Look.of(dotted([], id: id, swaps: Palette.all), :unturned, palette) else panic("it's permitted")
  Candidate { look, clashes: [], dead_ends }
}

test "of fits that are equally close, the safest come first, and then those in their own colors" {
  ranked = [
    way_of(0, :summer, []),
    way_of(1, :winter, []),
    way_of(2, :summer, [:east]),
    way_of(3, :summer, [:east, :west]),
  ]
  expect offers(ranked.reversed(), Filters {}).map(offer => offer.tile_id.text())
    == ["0", "1", "2", "3"]

  ways = [way_of(0, :summer, []), way_of(0, :winter, []), way_of(0, :autumn, [:east])]
  expect offers(ways.reversed(), Filters {})[0].ways == ways[..]
}
