// The search. Its results are all derived, so they can't fall behind the scene.
import ../rules/look { Look }
import ../rules/offers { Filters, Offer }
import ../rules/reflection { Reflection }
import ../rules/scene { Cell }
import ../rules/search { Candidate }
import ../rules/shelves { shelve }
import ../rules/tile { Artist, Terrain, TileId }
import ../rules/survey
import ./library
import ./trying
import ./work

// In the first starter, this hole shows off exact fits, near fits and warnings.
const opening_cell = Cell { column: 7, row: 5 }

// With no cell selected, the whole library is listed.
pub var selected: Cell? = if work.scene.is_hole(opening_cell) {
  opening_cell
} else {
  survey.next_hole(work.scene, none)
}

pub var filters = Filters {}

// The look that each card has been stepped to, by its tile's id.
var chosen_looks = Map<TileId, Look>()

live candidates = if @selected is some(cell) {
  search.search(library.looks, work.scene, cell)
} else {
  library.looks.map(look => Candidate { look, clashes: [], dead_ends: [] })
}

pub live listed = offers.offers(@candidates, @filters)
pub live shelves = shelve(@listed)
pub live counts = offers.facet_counts(@candidates, @filters)

// This takes no notice of the filters.
pub live has_exact_fit = @candidates.any(found => found.is_exact())

// Whether any tile is close enough for the slider, and has no card because of another filter.
pub live hides_a_tile =
  offers.offers(@candidates, Filters { tolerance: @filters.tolerance }).size > @listed.size

live tried_way = @listed
  .first_where(offer => offer.tile_id == trying.tried)
  .map(offer => offer.ways[way_number(offer)])

// A card that says "Placed" stands for the cell's own look, and that's what a click leaves there.
pub live previewed = @tried_way.map(way => {
  if @placed is some(own) and own.look.has_same_tile_and_pixels(way.look) { own } else { way }
})

// How well the tile that's in the selected cell fits there.
pub live placed: Candidate? = if @selected is some(cell) and work.scene.at(cell) is some(look) {
  search.judge(library.looks, work.scene, cell, look)
} else {
  none
}

pub fn place(cell: Cell, look: Look) {
  if not work.scene.shows(cell, look) { work.put(cell, look) }
  trying.placed_or_selected()
}

pub fn select(cell: Cell?) {
  if cell != @selected { @chosen_looks.clear() }
  @selected = cell
  trying.placed_or_selected()
  Window.scroll("results", 0, 0)
}

// The selection goes with its cell, and its tile's card shows how it now lies, even if that cell is
// the one that was selected.
pub fn follow(how: Reflection) {
  cell = how.of_cell(@selected else return)
  select(cell)
  if work.scene.at(cell) is some(look) { _ = @chosen_looks.swap_remove(look.tile.id) }
}

pub fn select_next_hole() { select(survey.next_hole(work.scene, @selected)) }

// Which of an offer's ways its card shows: the one that was chosen, if it's still listed, or else
// the one that's placed, or else the best.
pub fn way_number(offer: Offer) -> Int {
  chosen = @chosen_looks.get(offer.tile_id)
  if offer.ways.find_where(way => chosen == way.look) is some(number) { return number }
  cell = @selected else return 0
  offer.ways.find_where(way => work.scene.shows(cell, way.look)) else 0
}

pub fn step(offer: Offer, change: Int) {
  number = (way_number(offer) + change).floor_mod(offer.ways.size)
  @chosen_looks[offer.tile_id] = offer.ways[number].look
  trying.arrow_used(offer.tile_id)
}

pub fn set_filters(next: Filters) { @filters = next }

pub fn toggle_artist(artist: Artist) { toggle(edit @filters.artists, artist) }
pub fn toggle_terrain(terrain: Terrain) { toggle(edit @filters.terrains, terrain) }

fn toggle<T: Equal + Copy + Owned>(edit chosen: List<T>, choice: T) {
  if chosen.has(choice) { chosen.retain(other => other != choice) } else { chosen.push(choice) }
}
