// Filtering a search's candidates, and gathering them so that each tile is offered once.
import ./search { Candidate, most_clashes }
import ./tile { Artist, Terrain, Tile }

pub type Tolerance = Int where 0 <= it <= most_clashes

pub data Filters {
  artists: List<Artist> = [],  // With none chosen, a facet lets everything through.
  terrains: List<Terrain> = [],
  allows_turns: Bool = true,
  allows_recolors: Bool = true,
  tolerance: Tolerance = 8,
}

pub fn Filters.admits(self, found: Candidate) -> Bool {
  look = found.look
  found.clashes.size <= @tolerance
    and @wants_artist(look.tile.artist)
    and @wants_terrain(look.tile.terrain)
    and (@allows_turns or not look.is_turned())
    and (@allows_recolors or not look.is_recolored())
}

fn Filters.wants_artist(self, artist: Artist) -> Bool {
  @artists.is_empty() or @artists.has(artist)
}

fn Filters.wants_terrain(self, terrain: Terrain) -> Bool {
  @terrains.is_empty() or @terrains.has(terrain)
}

// The ways that one tile fits, with the best first.
pub data Offer { key tile_id: Int, ways: List<Candidate> }

pub fn Offer.is_exact(self) -> Bool { @ways.all(way => way.is_exact()) }

// Returns the tiles that pass the filters, with the best first.
pub fn offers(candidates: [Candidate], filters: Filters) -> List<Offer> {
  claim every offer in result {
    every way in offer.ways { candidates.has(way) and filters.admits(way) }
  }

  // No exact fit is lost, unless a filter hides it.
  claim every found in candidates {
    if found.is_exact() and filters.admits(found) {
      any offer in result { offer.ways.has(found) }
    }
  }

  var listed = List<Offer>()
  for tile_id, ways in by_tile(candidates, filters) {
    listed.push(Offer { tile_id, ways: best_of(ways) })
  }

  listed.sorted_by(offer => rank(offer.ways[0]))
}

fn by_tile(candidates: [Candidate], filters: Filters) -> Map<Int, List<Candidate>> {
  claim every _, ways in result {
    every way in ways { candidates.has(way) and filters.admits(way) }
  }

  claim every found in candidates {
    if filters.admits(found) {
      result.get(found.look.tile.id) is some(ways) and ways.has(found)
    }
  }

  var groups = Map<Int, List<Candidate>>()
  for found in candidates {
    if filters.admits(found) { groups.get_or_insert(found.look.tile.id, []).push(found) }
  }

  groups
}

// Once a tile fits exactly, the ways in which it nearly fits are just noise.
fn best_of(ways: [Candidate]) -> List<Candidate> {
  claim every way in result { ways.has(way) }
  claim every way in ways {
    if way.is_exact() { result.has(way) }
  }

  has_exact = ways.any(way => way.is_exact())
  ways.filter(way => way.is_exact() or not has_exact).sorted_by(rank)
}

fn rank(way: Candidate) -> (Int, Int, Bool) {
  (way.clashes.size, way.dead_ends.size, way.look.is_recolored())
}

// How many tiles each choice would list if it were the only one in its facet. The counts are in the
// order of `Artist.all` and `Terrain.all`.
pub data FacetCounts { artists: List<Int>, terrains: List<Int> }

pub fn facet_counts(candidates: [Candidate], filters: Filters) -> FacetCounts {
  unfaceted = Filters { ..filters, artists: [], terrains: [] }
  var tiles = Map<Int, Frozen<Tile>>()
  for found in candidates {
    if unfaceted.admits(found) { tiles[found.look.tile.id] = found.look.tile }
  }

  var artists = List.filled(Artist.all.size, 0), terrains = List.filled(Terrain.all.size, 0)
  for _, tile in tiles {
    if filters.wants_terrain(tile.terrain) { artists[Int(tile.artist)] += 1 }
    if filters.wants_artist(tile.artist) { terrains[Int(tile.terrain)] += 1 }
  }

  FacetCounts { artists, terrains }
}
