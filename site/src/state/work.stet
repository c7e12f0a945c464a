// The scene that's being worked on. Each change is saved at once, and can be undone.
import storage
import extra/undo
import widgets/dialog
import widgets/toasts
import ../rules/fill
import ../art/bitmap { Bitmap }
import ../art/starters { Starter }
import ../rules/look { Look }
import ../rules/saved { Restored, Saved }
import ../rules/scene { Cell, Scene }
import ../rules/survey
import ./library

const undo_steps = 200
const first_starter = Starter.harbor
const until_dismissed = 0s

var history = undo.History<Saved>.new(max_steps: undo_steps)

// Undo mustn't erase what another tab has done, so a change from there clears the history.
live slot = storage.slot(
  "scene",
  Saved.of(first_starter.lay(library.looks)),
  from_text: Saved.read,
  to_text: Saved.text,
  on.outside_change: @history.clear(),
)

live restored = @slot.value.restore(library.tiles)
pub live scene = @restored.scene
pub live scene_url = Bitmap.of_scene(@scene).url()
pub live misfits = survey.misfits(@scene)
pub live is_finished = survey.is_finished(@scene)
pub live dead_holes = survey.dead_holes(library.looks, @scene)
pub live can_undo = @history.can_undo()
pub live can_redo = @history.can_redo()

task report_unreadable_scene {
  restart on @slot.is_unreadable

  if @slot.is_unreadable {
    notice = "Couldn't read the saved scene, so {first_starter.label} was opened instead."
    toasts.show(notice, kind: :warning, duration: until_dismissed)
  }
}

// What this tab saves is always sound, so its own edits don't repeat the notice.
task report_damaged_scene {
  restart on @slot.value

  report_left_out(@restored, "the saved scene")
}

fn report_left_out(opened: Restored, source: Str) {
  if opened.left_out == 0 { return }
  var notice = "Left out {opened.left_out.with_noun("entry", "entries")} of {source}."
  if not opened.holes.is_empty() {
    holes = if opened.holes.size == 1 { "a hole" } else { "holes" }
    notice.add(" That leaves {holes} at {opened.holes.map(hole => hole.name()).join(", ")}.")
  }

  toasts.show(notice, kind: :warning, duration: until_dismissed)
}

// Putting none lifts out the cell's tile.
pub fn put(cell: Cell, look: Look?) { _ = change_to(@scene.after_putting(cell, look)) }

// Returns false if another tab got there first.
fn change_to(next: Scene) -> Bool {
  if next == @scene { return true }
  before = Saved.of(@scene)
  if not save(Saved.of(next)) { return false }
  @history.record(before)
  true
}

pub fn step_back() {
  var version = copy @slot.value
  if @history.undo(edit version) { _ = save(version) }
}

pub fn step_forward() {
  var version = copy @slot.value
  if @history.redo(edit version) { _ = save(version) }
}

// A tab that was frozen may have missed another's save. What was chosen for the old scene may not
// fit the new one, so this then saves nothing, and returns false.
fn save(next: Saved) -> Bool {
  (shown, was_unreadable) = (copy @slot.value, @slot.is_unreadable)

  // To `change`, text that can't be read looks just like the first starter.
  @slot.read_again()
  is_saved = @slot.is_unreadable == was_unreadable and @slot.change(stored => {
    if stored != shown { return false }
    stored = next
    true
  })

  if not is_saved {
    toasts.show("Another tab has changed the scene, so that wasn't done.", kind: :warning)
  }

  is_saved
}

pub fn fill_holes() {
  before = @scene.holes().size
  filled = fill.fill(library.looks, @scene, Random.below(1 << 30))
  if not change_to(filled) { return }
  left = filled.holes().size
  done = "Filled {(before - left).with_noun("hole", "holes")}"
  if left == 0 {
    toasts.show("{done} with exact fits.", kind: :success)
  } else {
    toasts.show("{done}, and found no exact fit for {left}.", kind: :warning)
  }
}

// With no starter, this opens an empty scene. Returns false if it wasn't opened.
pub fn start_over(starter: Starter?) -> Bool {
  await replace_with(starter?.lay(library.looks) else Scene())
}

// Returns false if it wasn't opened.
pub fn open_file(file: File) -> Bool {
  text = await Files.read_text(file)
  found = (if text is some(contents) { Saved.read(contents) } else { none }) else {
    toasts.show("That file couldn't be read as a scene, so it wasn't opened.", kind: :error)
    return false
  }

  opened = found.restore(library.tiles)
  if not await replace_with(opened.scene) { return false }
  report_left_out(opened, "the file")
  true
}

fn replace_with(next: Scene) -> Bool {
  if has_own_work() {
    detail = "Only one scene is kept. Undo can bring yours back within {undo_steps} steps, "
      + "unless you close or reload the page, or change the scene in another tab. "
      + "To keep a copy, cancel and choose “Save to a file” in the Scene menu."
    if not await dialog.confirm("Replace your scene?", detail: detail, accept: "Replace") {
      return false
    }
  }

  // Even if it's showing already, what's stored may be damaged, or another tab's.
  if next == @scene { save(Saved.of(next)) } else { change_to(next) }
}

fn has_own_work() -> Bool {
  @scene != Scene() and Starter.all.all(starter => starter.lay(library.looks) != @scene)
}

pub fn download(scale: Int) {
  png = Bitmap.of_scene(@scene).enlarged(scale).png()
  Files.download(Files.from_bytes("scene-{scale}x.png", "image/png", png))
}

pub fn save_to_file() {
  Files.download(Files.from_bytes("scene.json", "application/json", Saved.of(@scene).text()))
}
