// One tile in the results. Its arrows step through the ways that it fits.
import icons { Icon }
import ../rules/draft { Draft }
import ../rules/offers { Offer }
import ../rules/scene { Cell }
import ../rules/search { Candidate }
import ../state/editor
import ../state/finder
import ../state/trying
import ../state/work
import ./pictures { InPlace, TileImage, Trial }
import ./steady { Overlaid, Steady }
import ./tile_sheet
import ./words

pub view Card(offer: Offer) {
  live card = trying.card(offer.tile_id)
  live number = finder.way_number(offer)
  live way = offer.ways[@number]

  <li
    id={trying.card_id(offer.tile_id)}
    class="offer"
    on.pointerenter={@card.pointer_entered()}
    on.pointerleave={@card.pointer_left()}
    on.focusin={@card.focus_entered()}
    on.focusout={@card.focus_left()}
  >
    if finder.selected is some(cell) {
      <Fitting way={@way} cell={cell}/>
    } else {
      <button
        type="button"
        class="plain pick"
        aria-label="About {words.title(@way.look)}"
        on.click={tile_sheet.open(@way.look)}
      >
        <TileImage look={@way.look}/>
      </button>
    }
    <span class="name">{@way.look.tile.name}</span>
    <small class="artist">{@way.look.tile.artist.label}</small>
    if @way.look.tile.is_drawn() { <small class="drawn-here">"Drawn here"</small> }
    <Steady>
      view room() { <EveryWording offer={offer}/> }
      <small class="treatment">{words.treatment(@way.look)}</small>
      if finder.selected is some(cell) {
        <div id="cautions-{offer.tile_id.text()}"><Cautions way={@way} cell={cell}/></div>
      }
    </Steady>
    if offer.ways.size > 1 { <Stepper offer={offer} number={@number}/> }
    if finder.selected is some(cell) {
      <button
        type="button"
        class="plain draw"
        aria-label="Draw from this {words.title(@way.look)}"
        on.click={editor.open(cell, Draft.copy_of(@way.look))}
      >
        "Draw from this"
      </button>
    }
  </li>
}

view Fitting(way: Candidate, cell: Cell) {
  <button
    type="button"
    class="plain pick"
    aria-label="Place {words.title(way.look)}"
    aria-describedby="cautions-{way.look.tile.id.text()}"
    on.click={finder.place(cell, way.look)}
  >
    <InPlace cell={cell} margin={2}><Trial way={way} cell={cell}/></InPlace>
    if work.scene.shows(cell, way.look) { <span class="placed">"Placed"</span> }
  </button>
}

view EveryWording(offer: Offer) {
  <Overlaid>
    for i, way in offer.ways key i { <small>{words.treatment(way.look)}</small> }
  </Overlaid>

  cell = finder.selected else return
  one_of_each = Map.of(offer.ways, way => ((way.clashes.size, way.dead_ends), way)).values()

  <Overlaid>
    for i, way in one_of_each key i { <div><Cautions way={way} cell={cell}/></div> }
  </Overlaid>
}

view Cautions(way: Candidate, cell: Cell) {
  if not way.is_exact() { <small class="off">{words.verdict(way)}</small> }
  if not way.dead_ends.is_empty() {
    <small class="strands">
      <Icon name={icons.triangle_alert}/>" Nothing would fit {words.stranded(way, cell)}"
    </small>
  }
}

view Stepper(offer: Offer, number: Int) {
  title = words.title(offer.ways[0].look)

  <div class="stepper">
    <button
      type="button"
      class="ghost icon small"
      aria-label="Previous look of {title}"
      on.click={finder.step(offer, -1)}
    >
      <Icon name={icons.chevron_left}/>
    </button>
    <small>"{number + 1}/{offer.ways.size}"</small>
    <button
      type="button"
      class="ghost icon small"
      aria-label="Next look of {title}"
      on.click={finder.step(offer, 1)}
    >
      <Icon name={icons.chevron_right}/>
    </button>
  </div>
}
