// Opening a starter, an empty scene or a file, in place of the scene that's there.
import widgets/dialog
import widgets/toasts
import ../art/starters { Starter }
import ../rules/history { undo_steps }
import ../rules/saved { Saved }
import ../rules/scene { Scene }
import ../rules/tile { Tile }
import ./damage
import ./generated
import ./library { no_room }
import ./work

// With no starter, this opens an empty scene. Returns false if it wasn't opened.
pub fn start_over(starter: Starter?) -> Bool {
  await replace_with(starter.map(chosen => generated.lay(chosen)) else Scene(), [])
}

// Returns false if it wasn't opened.
pub fn open_file(file: File) -> Bool {
  text = await Files.read_text(file)
  found = (if text is some(contents) { Saved.read(contents) } else { none }) else {
    toasts.show("That file couldn't be read as a scene, so it wasn't opened.", kind: :error)
    return false
  }

  opened = found.open(generated.tiles)
  if opened.carried.surplus > 0 { return refuse_file() }
  if not await replace_with(opened.restored.scene, opened.carried.drawn.tiles) { return false }
  damage.report_left_out(opened.restored, opened.carried, "the file")
  true
}

fn refuse_file() -> Bool {
  toasts.show("{no_room} That file would pass that, so it wasn't opened.", kind: :error)
  false
}

fn replace_with(next: Scene, carried: [Frozen<Tile>]) -> Bool {
  if library.drawn.after_adding(carried) is none { return refuse_file() }
  if has_own_work() {
    detail = "Only one scene is kept. Undo can bring yours back within {undo_steps} steps, "
      + "unless you close or reload the page, or change the scene in another tab. "
      + "To keep a copy, cancel and choose “Save to a file” in the Scene menu."
    if not await dialog.confirm("Replace your scene?", detail: detail, accept: "Replace") {
      return false
    }
  }

  // Another tab may have drawn or deleted tiles while the question was open.
  drawn = library.drawn.after_adding(carried) else return refuse_file()
  work.replace_all(next, drawn)
}

fn has_own_work() -> Bool {
  work.scene != Scene() and Starter.all.all(starter => generated.lay(starter) != work.scene)
}
