// All about one tile. It also runs the search backward, from a look to the holes that it fits.
import icons { Icon }
import widgets/dialog
import ../rules/look { Look, looks_of }
import ../rules/scene { Cell }
import ../rules/search
import ../rules/survey { holes_joined_by }
import ../rules/tile { Tile }
import ../state/finder
import ../state/library
import ../state/work
import ./pictures { InPlace, TileImage, Trial }
import ./steady { Overlaid, Steady }
import ./words

var opened: Look? = none

pub fn open(look: Look) { @opened = look }

// Another tab may delete the tile, and then it mustn't be placed from here.
task close_if_deleted {
  restart on library.drawn

  if @opened is some(look) and not library.tiles.has(look.tile) { @opened = none }
}

pub view TileSheet() {
  look = @opened else return

  <dialog.Dialog class="tile-sheet" aria-label={words.title(look)} on.close={@opened = none}>
    <header>
      <div class="portrait"><TileImage look={look}/></div>
      <div class="about">
        <h2>{words.title(look)}</h2>
        <Steady>
          view room() {
            <Overlaid>
              for i, other in looks_of(look.tile) key i { <p>{words.subtitle(other)}</p> }
            </Overlaid>
          }
          <p class="muted">{words.subtitle(look)}</p>
        </Steady>
        <p class="permissions">{permissions(look.tile)}</p>
      </div>
      <button type="button" class="ghost icon" aria-label="Close" on.click={@opened = none}>
        <Icon name={icons.x}/>
      </button>
    </header>
    <AllLooks chosen={look}/>
    <Holes look={look}/>
    if look.tile.is_drawn() {
      <footer>
        <button
          type="button"
          class="danger"
          on.click={if work.delete(look.tile) { @opened = none }}
        >
          <Icon name={icons.trash_2}/>"Delete"
        </button>
      </footer>
    }
  </dialog.Dialog>
}

fn permissions(tile: Tile) -> Text {
  turns = if tile.is_upright {
    "It's upright, so it's never turned or flipped."
  } else {
    "It may be turned and flipped."
  }

  names = tile.swaps.map(palette => palette.name).join(" or ")
  swaps = if tile.swaps.is_empty() { "may not be recolored" } else { "may be swapped to {names}" }
  "{turns} It was drawn in {tile.palette.name} colors, and {swaps}."
}

view AllLooks(chosen: Look) {
  looks = looks_of(chosen.tile)

  <h3>{looks.size.with_noun("look", "different looks")}</h3>
  <div class="looks">
    for i, look in looks key i {
      <button
        type="button"
        class="plain"
        class.joins={not holes_joined_by(work.scene, look).is_empty()}
        aria-label={words.treatment(look)}
        aria-pressed={look.has_same_tile_and_pixels(chosen)}
        on.click={open(look)}
      >
        <TileImage look={look}/>
      </button>
    }
  </div>
}

view Holes(look: Look) {
  holes = holes_joined_by(work.scene, look)

  <h3>"Where this look joins the scene exactly"</h3>
  <div class="spots">
    if holes.is_empty() {
      <p class="muted nowhere">"Nowhere yet. A look that joins the scene has a green dot."</p>
    }
    for hole in holes key hole.index() { <Spot look={look} hole={hole}/> }
  </div>
}

view Spot(look: Look, hole: Cell) {
  fn place() {
    finder.select(hole)
    finder.place(hole, look)
    @opened = none
  }

  way = search.judge(library.looks, work.scene, hole, look)

  <button type="button" class="plain spot" on.click={place()}>
    <InPlace cell={hole} margin={4}><Trial way={way} cell={hole}/></InPlace>
    "Place in {hole.name()}"
    if not way.dead_ends.is_empty() {
      <small>" Nothing would fit {words.stranded(way, hole)}"</small>
    }
  </button>
}
