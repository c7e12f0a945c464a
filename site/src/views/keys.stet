// Keyboard shortcuts, and the help that lists them.
import widgets/dialog
import widgets/shortcuts { Command }
import ../state/finder
import ../state/trying
import ../state/work

type Deed = next_hole | go_to_tiles | lift_out | browse | undo | redo | help

const commands: List<Command<Deed>> = [
  Command { id: Deed.next_hole, label: "Select the next hole", keys: "n" },
  Command { id: Deed.go_to_tiles, label: "Go to the best tile, which Enter places", keys: "t" },
  Command { id: Deed.lift_out, label: "Lift out the selected tile", keys: "x" },
  Command { id: Deed.browse, label: "Browse the whole library", keys: "b" },
  Command { id: Deed.undo, label: "Undo", keys: "mod+z" },
  Command { id: Deed.redo, label: "Redo", keys: "mod+shift+z" },
  Command { id: Deed.help, label: "Show this help", keys: "?" },
]

var listener = shortcuts.Listener()
var shows_help = false

pub fn show_help() { @shows_help = true }

pub fn press(event: KeyEvent) {
  trying.key_pressed(event)
  deed = @listener.press(event, commands) else return
  match deed {
    :next_hole => finder.select_next_hole()
    :go_to_tiles => go_to_tiles()
    :lift_out => if finder.selected is some(cell) { work.put(cell, none) }
    :browse => finder.select(none)
    :undo => work.undo()
    :redo => work.redo()
    :help => show_help()
  }
}

fn go_to_tiles() {
  Window.focus_match(".offer .pick", 0)
  trying.keys_jumped_to(finder.listed.first()?.tile_id)
}

pub view Help() {
  if not @shows_help { return }
  <dialog.Dialog aria-label="How it works" on.close={@shows_help = false}>
    <h2>"How it works"</h2>
    <p>
      "Click a hole, and every tile is tried there in each turn and palette that its artist permits. "
      "An exact fit has the same color as its neighbors at every pixel where they touch. "
      "A near fit has its wrong pixels marked in pink."
    </p>
    <p>
      "An amber warning means that the tile would leave a hole beside it with no exact fit "
      "anywhere in the library. In the scene, the arrow keys move from cell to cell."
    </p>
    <p>"If nothing fits, choose “Draw a tile”, or “Draw from this” on a tile that comes close."</p>
    <shortcuts.Sheet commands={commands}/>
    <footer><button type="button" on.click={@shows_help = false}>"Close"</button></footer>
  </dialog.Dialog>
}
