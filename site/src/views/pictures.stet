// The SVGs here are all drawn in the scene's own pixels.
import ../art/bitmap { Bitmap }
import ../rules/look { Look }
import ../rules/picture { Pixel, tile_size }
import ../rules/scene { Cell, columns, rows }
import ../rules/search { Candidate }
import ../state/work

pub const scene_width = columns * tile_size
pub const scene_height = rows * tile_size

pub view TileImage(look: Look) {
  <img class="tile" src={Bitmap.of_picture(look.picture).url()} alt=""/>
}

// The board draws this once, and the other SVGs refer to its image and its stripes by id.
pub view SceneImage() {
  <pattern
    id="stripes"
    width="2"
    height="2"
    patternUnits="userSpaceOnUse"
    patternTransform="rotate(45)"
  >
    <rect class="stripe" width="1" height="2"/>
  </pattern>
  <image id="scene-image" href={work.scene_url} width={scene_width} height={scene_height}/>
}

// A cell with `margin` pixels of the scene round it.
pub view InPlace(cell: Cell, margin: Int, children: view()) {
  (left, top) = (cell.column * tile_size - margin, cell.row * tile_size - margin)
  size = tile_size + 2 * margin

  <svg class="in-place" viewBox="{left} {top} {size} {size}" aria-hidden="true">
    <use href="#scene-image"/>
    children()
    <AtCell cell={cell}><rect class="bounds" width={tile_size} height={tile_size}/></AtCell>
  </svg>
}

// A candidate in its cell, with its wrong pixels and the holes that it would strand.
pub view Trial(way: Candidate, cell: Cell) {
  <AtCell cell={cell}>
    <image
      class="trial"
      href={Bitmap.of_picture(way.look.picture).url()}
      width={tile_size}
      height={tile_size}
    />
    <Marks pixels={way.clashes}/>
  </AtCell>
  for side in way.dead_ends {
    if cell.beside(side) is some(hole) { <DeadEnd hole={hole}/> }
  }
}

// Each mark stays inside its own pixel, outline and all.
pub view Marks(pixels: [Pixel]) {
  for pixel in pixels key pixel.index() {
    <rect class="mark" x={pixel.x} y={pixel.y} width="0.8" height="0.8"/>
  }
}

pub view DeadEnd(hole: Cell) {
  <AtCell cell={hole}>
    <rect class="dead-end" fill="url(#stripes)" width={tile_size} height={tile_size}/>
    <rect class="plate" x="2" y="2" width="12" height="12"/>
    <path class="cross" d="M5.5 5.5l5 5m0-5l-5 5"/>
  </AtCell>
}

pub view AtCell(cell: Cell, children: view()) {
  <g transform="translate({cell.column * tile_size} {cell.row * tile_size})">children()</g>
}
