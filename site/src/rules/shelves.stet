// The two lists that an artist sees, and what they promise about the scene.
import ./fit { clashes, fits_exactly }
import ./look { Look, has_no_twins }
import ./offers { Filters, Offer, deserves_listing, is_closest_first, is_valid_card, is_wanted }
import ./scene { Cell, Scene }
import ./search { Candidate, has_every_fit, is_truthful, repeats_no_look }

pub data Shelves { exact: List<Offer>, near: List<Offer> }

pub fn shelve(listed: [Offer]) -> Shelves {
  claim is_split(result, listed)
  claim if is_closest_first(listed) { is_closest_first(result.near) }
  claim if listed.all_distinct(offer => offer.tile_id) {
    (result.exact + result.near).all_distinct(offer => offer.tile_id)
  }

  Shelves {
    exact: listed.filter(offer => offer.is_exact()),
    near: listed.filter(offer => not offer.is_exact()),
  }
}

// This follows the page's own three steps, from the library to the shelves.
pub proof fn shelves_tell_the_truth(library: [Look], scene: Scene, cell: Cell, filters: Filters) {
  claim if search.search(library, scene, cell) returns candidates
      and offers.offers(candidates, filters) returns listed
      and shelve(listed) returns shelves {
    lists_only_fits(shelves, library, scene, cell, filters)
      and loses_no_fit(shelves, library, scene, cell, filters)
      and repeats_nothing(shelves, library)
      and is_closest_first(shelves.near)
  }

  if search.search(library, scene, cell) returns candidates
      and offers.offers(candidates, filters) returns listed
      and shelve(listed) returns shelves {
    only_fits_are_shown(shelves, listed, candidates, library, scene, cell, filters)
    no_fit_is_lost(shelves, listed, candidates, library, scene, cell, filters)
  }
}

spec fn is_split(shelves: Shelves, listed: [Offer]) -> Bool {
  (every offer in shelves.exact { listed.has(offer) and offer.is_exact() })
    and (every offer in shelves.near { listed.has(offer) and not offer.is_exact() })
    and (every offer in listed {
      if offer.is_exact() { shelves.exact.has(offer) } else { shelves.near.has(offer) }
    })
}

// Every way on a card under "Exact fits" is exact, and none under "Near fits" is.
spec fn lists_only_fits(
  shelves: Shelves,
  library: [Look],
  scene: Scene,
  cell: Cell,
  filters: Filters,
) -> Bool {
  (every offer in shelves.exact {
    every way in offer.ways {
      fits_exactly(scene, cell, way.look.picture)
        and is_truthful(way, library, scene, cell)
        and library.has(way.look)
        and is_wanted(way.look, filters)
    }
  })
    and (every offer in shelves.near {
      every way in offer.ways {
        not fits_exactly(scene, cell, way.look.picture)
          and way.clashes.size <= filters.tolerance
          and is_truthful(way, library, scene, cell)
          and library.has(way.look)
          and is_wanted(way.look, filters)
      }
    })
}

// A near fit is left out only if its tile is under "Exact fits".
spec fn loses_no_fit(
  shelves: Shelves,
  library: [Look],
  scene: Scene,
  cell: Cell,
  filters: Filters,
) -> Bool {
  every look in library {
    if not is_wanted(look, filters) {
      true
    } else if fits_exactly(scene, cell, look.picture) {
      lists(shelves.exact, look)
    } else if clashes(scene, cell, look.picture).size <= filters.tolerance {
      lists(shelves.near, look) or any offer in shelves.exact { offer.tile_id == look.tile.id }
    }
  }
}

spec fn lists(shelf: [Offer], look: Look) -> Bool {
  any offer in shelf {
    any way in offer.ways { way.look == look }
  }
}

// No tile has two cards, and no card has one picture twice.
spec fn repeats_nothing(shelves: Shelves, library: [Look]) -> Bool {
  cards = shelves.exact + shelves.near
  cards.all_distinct(offer => offer.tile_id) and every offer in cards {
    (every way in offer.ways { way.look.tile.id == offer.tile_id })
      and (if has_no_twins(library) { repeats_no_look(offer.ways) })
  }
}

proof fn only_fits_are_shown(
  shelves: Shelves,
  listed: [Offer],
  candidates: [Candidate],
  library: [Look],
  scene: Scene,
  cell: Cell,
  filters: Filters,
) {
  require every found in candidates {
    is_truthful(found, library, scene, cell) and library.has(found.look)
  }

  require every offer in listed { is_valid_card(offer, candidates, filters) }
  require is_split(shelves, listed)
  claim lists_only_fits(shelves, library, scene, cell, filters)
}

proof fn no_fit_is_lost(
  shelves: Shelves,
  listed: [Offer],
  candidates: [Candidate],
  library: [Look],
  scene: Scene,
  cell: Cell,
  filters: Filters,
) {
  require has_every_fit(candidates, library, scene, cell)
  require every offer in listed { is_valid_card(offer, candidates, filters) }
  require every found in candidates {
    if deserves_listing(found, candidates, filters) {
      any offer in listed { offer.ways.has(found) }
    }
  }

  require is_split(shelves, listed)
  claim loses_no_fit(shelves, library, scene, cell, filters)
}
