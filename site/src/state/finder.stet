// The search. Its results are all derived, so they can't fall behind the scene.
import ../rules/offers { Filters, Offer }
import ../rules/scene { Cell }
import ../rules/search { Candidate }
import ./library
import ./work

// With no cell selected, the whole library is listed.
pub var selected: Cell? = Cell { column: 8, row: 5 }

// How many times each tile's card has been stepped on, by the tile's id.
var steps = Map<Int, Int>()

live candidates = if @selected is some(cell) {
  search.search(library.looks, work.scene, cell)
} else {
  library.looks.map(look => Candidate { look, clashes: [], dead_ends: [] })
}

pub live listed = offers.offers(@candidates, Filters {})

pub fn select(cell: Cell?) {
  @selected = cell
  @steps.clear()
  Window.scroll("results", 0, 0)
}

// Which of an offer's ways its card shows.
pub fn way_number(offer: Offer) -> Int {
  (@steps.get(offer.tile_id) else 0).floor_mod(offer.ways.size)
}

pub fn step(tile_id: Int, change: Int) { @steps.get_or_insert(tile_id, 0) += change }
