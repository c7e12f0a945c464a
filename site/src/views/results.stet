// The library, narrowed to the selected cell.
import icons { Icon }
import ../rules/draft { Draft }
import ../rules/offers { Filters, Offer }
import ../rules/scene { Cell }
import ../state/editor
import ../state/finder
import ../state/library
import ../state/work
import ./card { Card }
import ./facets { Facets }

pub view Results() {
  <section id="results" aria-label="Library" tabindex="-1">
    <header>
      if finder.selected is some(cell) {
        <h2>"What fits {cell.name()}"</h2>
        <div class="subhead">
          <p class="muted">{what_was_tried(cell)}</p>
          <button
            type="button"
            class="small"
            on.click={editor.open(cell, Draft.for_cell(work.scene, cell))}
          >
            <Icon name={icons.pencil}/>"Draw a tile"
          </button>
        </div>
      } else {
        <h2>"The whole library"</h2>
        <p class="muted">"Click a tile to see its looks, and where they fit."</p>
      }
      if finder.filters != (Filters {}) {
        <button type="button" class="small ghost" on.click={finder.set_filters(Filters {})}>
          "Reset filters"
        </button>
      }
      if finder.selected is not none {
        <button type="button" class="small" on.click={finder.select(none)}>"Browse all"</button>
      }
    </header>
    <Facets/>
    if finder.selected is none {
      <Shelf kind="all" title="Tiles" offers={finder.listed}>"No tile passes these filters."</Shelf>
    } else {
      <Shelf kind="exact" title="Exact fits" offers={finder.shelves.exact}>
        if finder.has_exact_fit {
          "There's an exact fit, but the filters hide it."
        } else {
          "Nothing in the library fits here exactly. Try a near fit, change a neighbor, or draw a tile."
        }
      </Shelf>
      <Shelf kind="near" title="Near fits" offers={finder.shelves.near}>
        if finder.hides_a_tile {
          "Other tiles come close enough, but the filters hide them."
        } else {
          "No other tile comes close enough."
        }
      </Shelf>
    }
  </section>
}

fn what_was_tried(cell: Cell) -> Text {
  count = work.scene.neighbor_count(cell)
  if count == 0 { return "It has no neighbors yet, so anything fits." }
  "{library.tiles.size} tiles, tried against {count.with_noun("neighbor", "neighbors")}."
}

// The children are shown if there are no offers.
view Shelf(kind: Literal, title: Str, offers: [Offer], children: view()) {
  <section class="shelf {kind}">
    <h3>"{title} " <span class="badge">"{offers.size}"</span></h3>
    if offers.is_empty() { <p class="muted">children()</p> }
    <ul>
      for offer in offers { <Card offer={offer}/> }
    </ul>
  </section>
}
