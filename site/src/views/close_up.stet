// The selected cell, magnified, with the tile that's being tried or else the one that's there.
import icons { Icon }
import ../rules/scene { Cell }
import ../rules/search { Candidate }
import ../state/finder
import ../state/work
import ./pictures { InPlace, Trial }
import ./tile_sheet
import ./words

pub view CloseUp() {
  <section class="close-up" aria-label="Close-up" tabindex="-1">
    if finder.selected is some(cell) { <Selection cell={cell}/> } else { <Welcome/> }
    <Legend/>
  </section>
}

view Selection(cell: Cell) {
  live shown = if finder.previewed is none { finder.placed } else { finder.previewed }

  <div class="loupe">
    <InPlace cell={cell} margin={6}>
      if @shown is some(way) { <Trial way={way} cell={cell}/> }
    </InPlace>
  </div>
  <div class="notes">
    if @shown is some(way) {
      <Findings way={way} cell={cell}/>
    } else {
      <h2>"{cell.name()} is a hole"</h2>
      <p class="muted">"Point at a tile in the library to try it here, and click to place it."</p>
    }
    if finder.placed is some(placed) and @shown == placed {
      <div class="row">
        <button type="button" class="small" on.click={work.put(cell, none)}>
          <Icon name={icons.eraser}/>"Lift out"
        </button>
        <button type="button" class="small" on.click={tile_sheet.open(placed.look)}>
          "About this tile"
        </button>
      </div>
    }
  </div>
}

view Findings(way: Candidate, cell: Cell) {
  <h2>{words.title(way.look)}</h2>
  <p class="muted">{words.subtitle(way.look)}</p>
  <p class={if way.is_exact() { "good" } else { "bad" }}>
    <strong>"{words.verdict(way)}. "</strong>
    if work.scene.neighbor_count(cell) == 0 {
      "It has no neighbors to match yet."
    } else if way.is_exact() {
      "Every pixel that touches a neighbor matches it."
    } else {
      "Each marked pixel differs from one that it touches."
    }
  </p>
  if not way.dead_ends.is_empty() {
    <p class="caution">
      <Icon name={icons.triangle_alert}/>
      " With this here, nothing in the library fits {words.stranded(way, cell)} exactly."
    </p>
  }
}

view Welcome() {
  <div class="notes">
    <h2>"Pick a cell"</h2>
    <p class="muted">
      "Click a hole to see what fits it, or a tile to see what could take its place."
    </p>
  </div>
}

view Legend() {
  <ul class="legend muted">
    <li><span class="key clash"></span>"A pixel that disagrees"</li>
    <li><span class="key stranded">"×"</span>"A hole that nothing fits"</li>
  </ul>
}
