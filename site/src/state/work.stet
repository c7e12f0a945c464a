// The scene that's being worked on, and the drawn tiles. Each change is saved at once, and can be
// undone.
import widgets/dialog
import widgets/toasts
import ../rules/fill
import ../art/bitmap { Bitmap }
import ../art/starters { Starter }
import ../rules/drawn { Drawn, InUse }
import ../rules/history { Version, undo_steps }
import ../rules/look { Look }
import ../rules/reflection { Reflection, are_alike }
import ../rules/saved { Restored, Saved, file_text }
import ../rules/saved_tiles { RestoredTiles }
import ../rules/scene { Cell, Scene, all_cells }
import ../rules/survey
import ../rules/tile { Tile }
import ./generated
import ./library
import ./store { first_starter, no_room }

const until_dismissed = 0s

live restored = store.saved_scene.restore(library.tiles)
pub live scene = @restored.scene
pub live scene_url = Bitmap.of_scene(@scene).url()
pub live misfits = survey.misfits(@scene)
pub live is_finished = survey.is_finished(@scene)
pub live dead_holes = survey.dead_holes(library.looks, @scene)

task report_unreadable_scene {
  restart on store.is_unreadable

  if store.is_unreadable {
    notice = "Couldn't read the saved scene, so {first_starter.label} was opened instead."
    toasts.show(notice, kind: :warning, duration: until_dismissed)
  }
}

// What this tab saves is always sound, so its own edits don't repeat the notice.
task report_damaged_scene {
  restart on store.saved_scene, store.restored_tiles

  report_left_out(@restored, store.restored_tiles, "the saved scene")
}

fn report_left_out(opened: Restored, tiles: RestoredTiles, source: Str) {
  var sentences = List<Text>()
  if tiles.left_out() > 0 {
    count = tiles.left_out().with_noun("drawn tile", "drawn tiles")
    sentences.push("Left out {count} that couldn't be used.")
  }

  if opened.left_out > 0 {
    sentences.push("Left out {opened.left_out.with_noun("entry", "entries")} of {source}.")
  }

  if not opened.holes.is_empty() {
    holes = if opened.holes.size == 1 { "a hole" } else { "holes" }
    sentences.push("That leaves {holes} at {names_of(opened.holes)}.")
  }

  if sentences.is_empty() { return }
  toasts.show(sentences.join(" "), kind: :warning, duration: until_dismissed)
}

fn names_of(cells: [Cell]) -> Text { cells.map(cell => cell.name()).join(", ") }

// Putting none lifts out the cell's tile.
pub fn put(cell: Cell, look: Look?) { _ = change_to(@scene.after_putting(cell, look), store.drawn) }

// Adds a drawn tile to the library and places it. Undo takes back only the placing. Returns false
// if it's refused.
pub fn add_and_put(cell: Cell, look: Look) -> Bool {
  drawn = store.drawn.after_adding([look.tile]) else {
    toasts.show("{no_room} Delete one to make room for this.", kind: :error)
    return false
  }

  if not change_to(@scene.after_putting(cell, look), drawn) { return false }
  store.keep(look.tile.id)
  true
}

fn current_version() -> Version { Version { scene: Saved.of(@scene), drawn: store.drawn } }

fn is_showing(next: Scene, drawn: Drawn) -> Bool { next == @scene and drawn == store.drawn }

// Returns false if another tab got there first.
fn change_to(next: Scene, drawn: Drawn) -> Bool {
  if is_showing(next, drawn) { return true }
  store.step(current_version(), Version { scene: Saved.of(next), drawn })
}

// Returns false if it wasn't deleted.
pub fn delete(tile: Frozen<Tile>) -> Bool {
  remaining = store.drawn.after_deleting(tile, @scene) catch InUse(refusal) {
    notice = "{tile.name} can't be deleted while the scene uses it at {names_of(refusal.cells)}."
    toasts.show(notice, kind: :error)
    return false
  }

  change_to(copy @scene, remaining)
}

pub fn fill_holes() {
  before = @scene.holes().size
  filled = fill.fill(library.looks, @scene, Random.below(1 << 30))
  if not change_to(filled, store.drawn) { return }
  left = filled.holes().size
  done = "Filled {(before - left).with_noun("hole", "holes")}"
  if left == 0 {
    toasts.show("{done} with exact fits.", kind: :success)
  } else {
    toasts.show("{done}, and found no exact fit for {left}.", kind: :warning)
  }
}

// Returns false if another tab got there first.
pub fn reflect(how: Reflection) -> Bool {
  next = how.of_scene(@scene)
  is_same = are_alike(next, @scene)
  if not is_same and not change_to(next, store.drawn) { return false }

  done = if how == :mirror { "Mirrored" } else { "Flipped" }
  var said = "{done} the scene{if is_same { ", which changed nothing" } else { "" }}."
  upright = all_cells.count(cell => next.at(cell) is some(look) and look.tile.is_upright)
  if upright > 0 {
    said.add(" {upright.with_noun("upright tile wasn't", "upright tiles weren't")} turned.")
  }

  toasts.show(said)
  true
}

// With no starter, this opens an empty scene. Returns false if it wasn't opened.
pub fn start_over(starter: Starter?) -> Bool {
  await replace_with(starter.map(chosen => generated.lay(chosen)) else Scene(), [])
}

// Returns false if it wasn't opened.
pub fn open_file(file: File) -> Bool {
  text = await Files.read_text(file)
  found = (if text is some(contents) { Saved.read(contents) } else { none }) else {
    toasts.show("That file couldn't be read as a scene, so it wasn't opened.", kind: :error)
    return false
  }

  opened = found.open(generated.tiles)
  if opened.carried.surplus > 0 { return refuse_file() }
  if not await replace_with(opened.restored.scene, opened.carried.drawn.tiles) { return false }
  report_left_out(opened.restored, opened.carried, "the file")
  true
}

fn refuse_file() -> Bool {
  toasts.show("{no_room} That file would pass that, so it wasn't opened.", kind: :error)
  false
}

fn replace_with(next: Scene, carried: [Frozen<Tile>]) -> Bool {
  if store.drawn.after_adding(carried) is none { return refuse_file() }
  if has_own_work() {
    detail = "Only one scene is kept. Undo can bring yours back within {undo_steps} steps, "
      + "unless you close or reload the page, or change the scene in another tab. "
      + "To keep a copy, cancel and choose “Save to a file” in the Scene menu."
    if not await dialog.confirm("Replace your scene?", detail: detail, accept: "Replace") {
      return false
    }
  }

  // Another tab may have drawn or deleted tiles while the question was open.
  drawn = store.drawn.after_adding(carried) else return refuse_file()

  // Even if it's showing already, what's stored may be damaged, or another tab's.
  if is_showing(next, drawn) { store.save(current_version()) } else { change_to(next, drawn) }
}

fn has_own_work() -> Bool {
  @scene != Scene() and Starter.all.all(starter => generated.lay(starter) != @scene)
}

pub fn download(scale: Int) {
  png = Bitmap.of_scene(@scene).enlarged(scale).png()
  Files.download(Files.from_bytes("scene-{scale}x.png", "image/png", png))
}

pub fn save_to_file() {
  Files.download(Files.from_bytes("scene.json", "application/json", file_text(@scene)))
}
