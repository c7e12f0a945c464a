import viewport
import extra/panes { Pane, Panes }
import widgets/dialog
import widgets/toasts
import widgets/tooltips
import ./state/trying
import ./views/tile_sheet { TileSheet }
import ./views/editor { Editor }
import ./views/keys { Help }
import ./views/toolbar { Toolbar }
import ./views/board { Board }
import ./views/close_up { CloseUp }
import ./views/status { Status }
import ./views/results { Results }

const layout = [
  Pane { label: "Scene pane", least: 480 },
  Pane { label: "Library pane", size: 479, least: 340 },
]

// In a narrower window the library goes under the scene. The style sheets use the same width.
const least_width_for_panes = 900

view Page() {
  <div class="app dark" on.keydown={keys.press(event)} on.pointerdown={trying.pointer_pressed()}>
    <header class="top">
      <hgroup>
        <h1>"Tile That Fits Here"</h1>
        <p class="wide-only">"Click a hole to find the tiles that join it."</p>
      </hgroup>
      <Toolbar/>
    </header>
    <main>
      if viewport.width >= least_width_for_panes {
        <Panes panes={layout}>
          view pane(index) {
            if index == 0 { <Easel/> } else { <Results/> }
          }
        </Panes>
      } else {
        <Easel/>
        <Results/>
      }
    </main>
    <toasts.ToastList/>
    <TileSheet/>
    <Editor/>
    <Help/>
    <dialog.ConfirmDialog/>
    <tooltips.Tooltips/>
  </div>
}

view Easel() {
  <div class="easel">
    <Board/>
    <Status/>
    <CloseUp/>
  </div>
}
