// The scene, with a button over each cell.
import extra/zoomable { Zoom, Zoomable }
import ../rules/picture { Side }
import ../rules/scene { Cell, Scene, all_cells, columns, rows }
import ../rules/search { Candidate }
import ../rules/survey
import ../state/finder
import ../state/work
import ./pictures { AtCell, DeadEnd, Marks, SceneImage, Trial, scene_height, scene_width }
import ./words

pub view Board() {
  var zoom = Zoom()

  task follow_selection {
    restart on finder.selected

    if finder.selected is some(cell) { @zoom = showing(cell, @zoom) }
  }

  <Zoomable label="Scene" zoom={edit @zoom} most={4.0} class="frame">
    <div class="board">
      <svg viewBox="0 0 {scene_width} {scene_height}" aria-hidden="true">
        <SceneImage/>
        if finder.selected is some(cell) and finder.previewed is some(way) {
          <Preview way={way} cell={cell}/>
        } else {
          <Faults scene={work.scene} misfits={work.misfits} dead_holes={work.dead_holes}/>
        }
      </svg>
      <div class="cells" on.keyup={if event.key == "Tab" { @zoom = showing(tab_stop(), @zoom) }}>
        for cell in all_cells key cell.index() { <CellButton cell={cell}/> }
      </div>
    </div>
  </Zoomable>
}

// Pans to the cell if its middle is out of view, but never past the scene's edge.
fn showing(cell: Cell, zoom: Zoom) -> Zoom {
  (x, y) = ((F64(cell.column) + 0.5) / F64(columns), (F64(cell.row) + 0.5) / F64(rows))
  reach = 0.5 / zoom.scale
  if max((x - zoom.x).abs(), (y - zoom.y).abs()) < reach { return zoom }
  Zoom(zoom.scale, x.clamp(reach, 1.0 - reach), y.clamp(reach, 1.0 - reach))
}

// The one cell that Tab goes to.
fn tab_stop() -> Cell { finder.selected else all_cells[0] }

view CellButton(cell: Cell) {
  <button
    type="button"
    id="cell-{cell.index()}"
    class="plain cell"
    class.hole={work.scene.is_hole(cell)}
    aria-label="{cell.name()}: {contents(cell)}"
    aria-pressed={finder.selected == cell}
    tabindex={if tab_stop() == cell { 0 } else { -1 }}
    on.click={finder.select(cell)}
    on.keydown={follow_arrow(event, finder.selected else cell)}
  ></button>
}

fn follow_arrow(event: KeyEvent, from: Cell) {
  side = arrow_side(event.key) else return
  if event.alt or event.ctrl or event.meta { return }
  event.prevent_default()
  next = from.beside(side) else return
  finder.select(next)
  Window.focus("cell-{next.index()}")
}

table arrow_side(key: Str) -> Side? {
  "ArrowUp"    => :north
  "ArrowRight" => :east
  "ArrowDown"  => :south
  "ArrowLeft"  => :west
  else         => none
}

fn contents(cell: Cell) -> Text {
  if work.scene.at(cell) is some(look) { words.title(look) } else { "hole" }
}

// `misfits` has every cell that clashes in `scene`. Any other in it gets no marks.
view Faults(scene: Scene, misfits: [Cell], dead_holes: [Cell]) {
  for cell in misfits key cell.index() {
    <AtCell cell={cell}><Marks pixels={survey.clashes_at(scene, cell)}/></AtCell>
  }
  for hole in dead_holes key hole.index() { <DeadEnd hole={hole}/> }
}

// The faults of the tile that's in the cell now give way to the candidate's.
view Preview(way: Candidate, cell: Cell) {
  // Trial covers the cell, and crosses out the dead holes beside it. A tile can't kill or revive a
  // hole that's farther off, as `warnings_come_true` in survey.stet proves.
  elsewhere = work.dead_holes.filter(
    hole => (hole.column - cell.column).abs() + (hole.row - cell.row).abs() > 1
  )

  // Lifting a tile out makes no new misfit, so there's no need to look for them again.
  <Faults
    scene={work.scene.after_putting(cell, none)}
    misfits={work.misfits}
    dead_holes={elsewhere}
  />
  <Trial way={way} cell={cell}/>
}
