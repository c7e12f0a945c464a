// What the browser keeps, which is one scene and the drawn tiles, and the history of both. The
// views don't use this. They make their changes through work.stet.
import storage
import widgets/toasts
import ../art/starters { Starter }
import ../rules/drawn { Drawn }
import ../rules/history { History, Version }
import ../rules/saved { Saved }
import ../rules/saved_tiles { SavedTiles }
import ../rules/tile { TileId }
import ./generated

internal const first_starter = Starter.harbor

var history = History()

live scene_slot = storage.slot(
  "scene",
  Saved.of(generated.lay(first_starter)),
  from_text: Saved.read,
  to_text: scene_text,
  on.outside_change: follow_other_tab(),
)

// They have a slot of their own, so that a scene that can't be read doesn't take them with it.
live tiles_slot = storage.slot(
  "drawn",
  SavedTiles {},
  from_text: SavedTiles.read,
  to_text: tiles_text,
  on.outside_change: follow_other_tab(),
)

// A slot skips a save that would give the same text as the value that it has. The line break tells
// a damaged value from what's left of it, so that the damage is saved over.
fn scene_text(saved: Saved) -> Text {
  if saved.illegible_cells.is_empty() { saved.text() } else { "{saved.text()}\n" }
}

fn tiles_text(saved: SavedTiles) -> Text {
  if saved.illegible == 0 { saved.text() } else { "{saved.text()}\n" }
}

internal live saved_scene = @scene_slot.value
internal live is_unreadable = @scene_slot.is_unreadable
internal live restored_tiles = @tiles_slot.value.restore()
internal live drawn = @restored_tiles.drawn
internal live can_undo = @history.can_undo()
internal live can_redo = @history.can_redo()

// Undo mustn't erase what another tab has done, so a change from there clears the history.
fn follow_other_tab() {
  @history = History()
  read_both_again()
}

// Either slot may hear of a change first, and a scene would look damaged without its tiles.
fn read_both_again() {
  @scene_slot.read_again()
  @tiles_slot.read_again()
}

// Saves `next` as one step of Undo. Returns false if another tab got there first.
internal fn step(now: Version, next: Version) -> Bool {
  if not save(next) { return false }
  @history.record(now, next)
  true
}

// From now on, no Undo takes this tile out of the library.
internal fn note_added(id: TileId) { @history.note_added(id) }

// Fails with NoRoom, and changes nothing, if that would pass the limit on drawn tiles.
internal fn step_back(now: Version) {
  if @history.undo(now) is some(before) { _ = save(before) }
}

internal fn step_forward(now: Version) {
  if @history.redo(now) is some(after) { _ = save(after) }
}

// A tab that was frozen may have missed another's save. What was chosen for the old scene may not
// fit the new one, so this then saves nothing, and returns false.
internal fn save(next: Version) -> Bool {
  shown = (copy @saved_scene, @is_unreadable, copy @tiles_slot.value)
  read_both_again()
  if (@saved_scene, @is_unreadable, @tiles_slot.value) != shown {
    toasts.show("Another tab has changed the scene, so that wasn't done.", kind: :warning)
    return false
  }

  // Another tab may look between the two writes, and must find each tile that the scene names.
  adds_tiles = next.drawn.tiles.size > @drawn.tiles.size
  if adds_tiles { save_tiles(next.drawn) }
  @scene_slot.change(stored => stored = next.scene)
  if not adds_tiles { save_tiles(next.drawn) }
  true
}

fn save_tiles(drawn: Drawn) {
  next = SavedTiles { tiles: drawn.tiles }
  if @tiles_slot.value != next or @tiles_slot.has_failed {
    @tiles_slot.change(stored => stored = next)
  }
}
