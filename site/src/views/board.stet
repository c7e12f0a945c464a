// The scene, with a button over each cell.
import extra/zoomable { Zoomable }
import ../rules/scene { Cell, all_cells }
import ../state/finder
import ../state/work
import ./pictures { SceneImage, Trial, scene_height, scene_width }
import ./words

pub view Board() {
  <Zoomable label="Scene" most={4.0} class="frame">
    <div class="board">
      <svg viewBox="0 0 {scene_width} {scene_height}" aria-hidden="true">
        <SceneImage/>
        if finder.selected is some(cell) and finder.previewed is some(way) {
          <Trial way={way} cell={cell}/>
        }
      </svg>
      <div class="cells">
        for cell in all_cells key cell.index() { <CellButton cell={cell}/> }
      </div>
    </div>
  </Zoomable>
}

view CellButton(cell: Cell) {
  <button
    type="button"
    id="cell-{cell.index()}"
    class="plain cell"
    class.hole={work.scene.is_hole(cell)}
    aria-label="{cell.name()}: {contents(cell)}"
    aria-pressed={finder.selected == cell}
    on.click={finder.select(cell)}
  ></button>
}

fn contents(cell: Cell) -> Text {
  if work.scene.at(cell) is some(look) { words.title(look) } else { "hole" }
}
