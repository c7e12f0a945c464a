// Filtering a search's candidates, and gathering them so that each tile is offered once.
import ./look { Look }
import ./search { Candidate, most_clashes, repeats_no_look }
import ./tile { Artist, Terrain, Tile, TileId }

pub type Tolerance = Int where 0 <= it <= most_clashes

pub data Filters {
  artists: List<Artist> = [],  // With none chosen, a facet lets everything through.
  terrains: List<Terrain> = [],
  allows_turns: Bool = true,
  allows_swaps: Bool = true,
  tolerance: Tolerance = 8,
}

// What the filters mean, said without the helpers that `admits` uses.
pub spec fn passes(way: Candidate, filters: Filters) -> Bool {
  way.clashes.size <= filters.tolerance and is_wanted(way.look, filters)
}

pub spec fn is_wanted(look: Look, filters: Filters) -> Bool {
  tile = look.tile
  if look.turn != :unturned and not filters.allows_turns { return false }
  if look.palette != tile.palette and not filters.allows_swaps { return false }
  (filters.artists.size == 0 or any artist in filters.artists { artist == tile.artist })
    and (filters.terrains.size == 0 or any terrain in filters.terrains { terrain == tile.terrain })
}

pub fn Filters.admits(self, found: Candidate) -> Bool {
  claim result == passes(found, self)

  // Until a filter is touched, no exact fit is hidden.
  claim if self == (Filters {}) and found.clashes.size == 0 { result }

  look = found.look
  found.clashes.size <= @tolerance
    and @wants_artist(look.tile.artist)
    and @wants_terrain(look.tile.terrain)
    and (@allows_turns or not look.is_turned())
    and (@allows_swaps or not look.is_swapped())
}

fn Filters.wants_artist(self, artist: Artist) -> Bool {
  @artists.is_empty() or @artists.has(artist)
}

fn Filters.wants_terrain(self, terrain: Terrain) -> Bool {
  @terrains.is_empty() or @terrains.has(terrain)
}

// The ways that one tile fits, with the best first.
pub data Offer { key tile_id: TileId, ways: List<Candidate> }

pub fn Offer.is_exact(self) -> Bool {
  claim result == (every way in @ways { way.clashes.size == 0 })

  @ways.all(way => way.is_exact())
}

// A way is listed if it passes the filters, unless it's only near and its tile has an exact way
// that passes them too.
pub spec fn deserves_listing(way: Candidate, candidates: [Candidate], filters: Filters) -> Bool {
  passes(way, filters)
    and (way.clashes.size == 0 or every other in candidates {
      if other.look.tile.id == way.look.tile.id and passes(other, filters) {
        other.clashes.size > 0
      }
    })
}

// Returns the tiles that pass the filters, with the best first.
pub fn offers(candidates: [Candidate], filters: Filters) -> List<Offer> {
  claim every offer in result { is_valid_card(offer, candidates, filters) }

  // Nothing is lost. That covers every exact fit, unless a filter hides it.
  claim every found in candidates {
    if deserves_listing(found, candidates, filters) {
      any offer in result { offer.ways.has(found) }
    }
  }

  // Each tile has one card, and the closest come first.
  claim result.all_distinct(offer => offer.tile_id)
  claim is_closest_first(result)

  groups = by_tile(candidates, filters)
  var listed = List<Offer>()
  for tile_id, ways in groups {
    invariant every offer in listed {
      is_valid_card(offer, candidates, filters) and not _rest.has(offer.tile_id)
    }

    invariant listed.all_distinct(offer => offer.tile_id)
    invariant every found in candidates {
      if deserves_listing(found, candidates, filters) and not _rest.has(found.look.tile.id) {
        any offer in listed { offer.ways.has(found) }
      }
    }

    listed.push(Offer { tile_id, ways: best_of(ways) })
  }

  listed.sorted_by(offer => rank(offer.ways[0]))
}

pub spec fn is_closest_first(cards: [Offer]) -> Bool {
  (every card in cards { card.ways.size > 0 }) and every later in 0..cards.size {
    every earlier in 0..later {
      cards[earlier].ways[0].clashes.size <= cards[later].ways[0].clashes.size
    }
  }
}

// A card has some ways of one tile, which all deserve to be there, and starts at the closest.
pub spec fn is_valid_card(offer: Offer, candidates: [Candidate], filters: Filters) -> Bool {
  offer.ways.size > 0
    and (every way in offer.ways {
      way.look.tile.id == offer.tile_id
        and candidates.has(way)
        and deserves_listing(way, candidates, filters)
        and offer.ways[0].clashes.size <= way.clashes.size
    })
    and (if repeats_no_look(candidates) { repeats_no_look(offer.ways) })
}

fn by_tile(candidates: [Candidate], filters: Filters) -> Map<TileId, List<Candidate>> {
  claim every tile_id, ways in result {
    ways.size > 0 and every way in ways {
      candidates.has(way) and filters.admits(way) and way.look.tile.id == tile_id
    }
  }

  claim every found in candidates {
    if filters.admits(found) {
      result.get(found.look.tile.id) is some(ways) and ways.has(found)
    }
  }

  claim if repeats_no_look(candidates) {
    every _, ways in result { repeats_no_look(ways) }
  }

  var groups = Map<TileId, List<Candidate>>()
  for at, found in candidates {
    invariant every _, ways in groups {
      every way in ways { candidates[..at].has(way) }
    }

    if filters.admits(found) { groups.get_or_insert(found.look.tile.id, []).push(found) }
  }

  groups
}

// Once a tile fits exactly, the ways in which it nearly fits are just noise.
fn best_of(ways: [Candidate]) -> List<Candidate> {
  spec all_near = every way in ways { way.clashes.size > 0 }
  claim every way in result { ways.has(way) and (way.clashes.size == 0 or all_near) }
  claim every way in ways {
    if way.clashes.size == 0 or all_near { result.has(way) }
  }

  claim if ways.size > 0 { result.size > 0 }
  claim every way in result { result[0].clashes.size <= way.clashes.size }
  claim if repeats_no_look(ways) { repeats_no_look(result) }

  has_exact = ways.any(way => way.is_exact())
  ways.filter(way => way.is_exact() or not has_exact).sorted_by(rank)
}

fn rank(way: Candidate) -> (Int, Int, Bool) {
  (way.clashes.size, way.dead_ends.size, way.look.is_swapped())
}

// How many tiles each choice would list if it were the only one in its facet. The counts are in the
// order of `Artist.all` and `Terrain.all`.
pub data FacetCounts { artists: List<Int>, terrains: List<Int> }

pub fn facet_counts(candidates: [Candidate], filters: Filters) -> FacetCounts {
  unfaceted = Filters { ..filters, artists: [], terrains: [] }
  var tiles = Map<TileId, Frozen<Tile>>()
  for found in candidates {
    if unfaceted.admits(found) { tiles[found.look.tile.id] = found.look.tile }
  }

  var artists = List.filled(Artist.all.size, 0), terrains = List.filled(Terrain.all.size, 0)
  for _, tile in tiles {
    if filters.wants_terrain(tile.terrain) { artists[Int(tile.artist)] += 1 }
    if filters.wants_artist(tile.artist) { terrains[Int(tile.terrain)] += 1 }
  }

  FacetCounts { artists, terrains }
}
