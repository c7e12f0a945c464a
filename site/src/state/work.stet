// The scene that's being worked on, and the edits to it and to the drawn tiles. Each is saved at
// once, and can be undone.
import widgets/toasts
import ../rules/fill
import ../art/bitmap { Bitmap }
import ../rules/drawn { Drawn, InUse }
import ../rules/history { NoRoom, Version }
import ../rules/look { Look }
import ../rules/reflection { Reflection, are_equal_but_for_turn_names }
import ../rules/saved { Saved }
import ../rules/scene { Cell, Scene, all_cells, names_of }
import ../rules/survey
import ../rules/tile { Tile }
import ./library { no_room }
import ./store

internal live restored = store.saved_scene.restore(library.tiles)
pub live scene = @restored.scene
pub live scene_url = Bitmap.of_scene(@scene).url()
pub live misfits = survey.misfits(@scene)
pub live is_finished = survey.is_finished(@scene)
pub live dead_holes = survey.dead_holes(library.looks, @scene)
pub live can_undo = store.can_undo
pub live can_redo = store.can_redo

// This has the scene as it's shown and not as it's stored, so that no Undo brings damage back.
fn current_version() -> Version { Version { scene: Saved.of(@scene), drawn: library.drawn } }

fn is_current(next: Scene, drawn: Drawn) -> Bool { next == @scene and drawn == library.drawn }

// Returns false if another tab got there first.
fn change_to(next: Scene, drawn: Drawn) -> Bool {
  if is_current(next, drawn) { return true }
  store.step(current_version(), Version { scene: Saved.of(next), drawn })
}

pub fn undo() {
  store.step_back(current_version()) catch NoRoom(_) {
    toasts.show("{no_room} Undo would pass that, so nothing was undone.", kind: :error)
  }
}

pub fn redo() { store.step_forward(current_version()) }

// Putting none lifts out the cell's tile.
pub fn put(cell: Cell, look: Look?) {
  _ = change_to(@scene.after_putting(cell, look), library.drawn)
}

// Adds a drawn tile to the library and places it. Undo takes back only the placing. Returns false
// if it's refused.
pub fn add_and_put(cell: Cell, look: Look) -> Bool {
  drawn = library.drawn.after_adding([look.tile]) else {
    toasts.show("{no_room} Delete one to make room for this.", kind: :error)
    return false
  }

  if not change_to(@scene.after_putting(cell, look), drawn) { return false }
  store.note_added(look.tile.id)
  true
}

// Returns false if it wasn't deleted.
pub fn delete(tile: Frozen<Tile>) -> Bool {
  remaining = library.drawn.after_deleting(tile, @scene) catch InUse(refusal) {
    notice = "{tile.name} can't be deleted while the scene uses it at {names_of(refusal.cells)}."
    toasts.show(notice, kind: :error)
    return false
  }

  change_to(copy @scene, remaining)
}

pub fn fill_holes() {
  before = @scene.holes().size
  filled = fill.fill(library.looks, @scene, Random.below(1 << 30))
  if not change_to(filled, library.drawn) { return }
  left = filled.holes().size
  done = "Filled {(before - left).with_noun("hole", "holes")}"
  if left == 0 {
    toasts.show("{done} with exact fits.", kind: :success)
  } else {
    toasts.show("{done}, and found no exact fit for {left}.", kind: :warning)
  }
}

// Returns false if another tab got there first.
pub fn reflect(how: Reflection) -> Bool {
  next = how.of_scene(@scene)
  changes_nothing = are_equal_but_for_turn_names(next, @scene)
  if not changes_nothing and not change_to(next, library.drawn) { return false }

  done = if how == :mirror { "Mirrored" } else { "Flipped" }
  var said = "{done} the scene{if changes_nothing { ", which changed nothing" } else { "" }}."
  upright = all_cells.count(cell => next.at(cell) is some(look) and look.tile.is_upright)
  if upright > 0 {
    said.add(" {upright.with_noun("upright tile wasn't", "upright tiles weren't")} turned.")
  }

  toasts.show(said)
  true
}

// Returns false if another tab got there first.
internal fn replace_all(next: Scene, drawn: Drawn) -> Bool {
  // Even if it's showing already, what's stored may be damaged, or another tab's.
  if is_current(next, drawn) { store.save(current_version()) } else { change_to(next, drawn) }
}
