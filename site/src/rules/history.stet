// Undo and Redo, for the scene and the drawn tiles together.
import extra/undo
import ./drawn { Drawn }
import ./saved { Saved }
import ./tile { TileId }

pub const undo_steps = 200

pub data Version { scene: Saved, drawn: Drawn }

// A step remembers what `History.added` was at its version. Delete drops a tile from that list, so
// without this, a tile that Undo brought back could be taken out by the next Undo.
data Step { version: Version, added_then: List<TileId> }

// `added` has the tiles that were added in the editor, and haven't been deleted since. Undo
// leaves those in the library.
pub type History { steps: undo.History<Step>, added: List<TileId> = [] }

pub fn History.new() -> History {
  History { steps: undo.History<Step>.new(max_steps: undo_steps) }
}

pub fn History.can_undo(self) -> Bool { @steps.can_undo() }
pub fn History.can_redo(self) -> Bool { @steps.can_redo() }

// Adds a step for a change that has been made.
pub fn History.record(edit self, before: Version, after: Version) {
  claim every tile in after.drawn.tiles { @added.has(tile.id) == (old @added).has(tile.id) }

  @steps.record(Step { version: before, added_then: @added })
  @added.retain(id => after.drawn.tiles.any(tile => tile.id == id))
}

// Notes that a tile was added in the editor, which it can be even if a file has brought it already.
pub fn History.note_added(edit self, id: TileId) {
  claim @added.has(id) and every other in old @added { @added.has(other) }

  if not @added.has(id) { @added.push(id) }
}

pub data NoRoom {}

// Returns none if there's no step to undo. Fails if the tiles that stay leave no room for one that
// would come back.
pub fn History.undo(edit self, now: Version) -> Version? {
  // A tile that was added in the editor stays, and will at the next Undo too.
  claim if succeeds and result is some(before) {
    every tile in now.drawn.tiles {
      if (old @added).has(tile.id) { before.drawn.tiles.has(tile) and @added.has(tile.id) }
    }
  }

  claim if fails { identical(self, old self) }

  var steps = @steps, step = Step { version: now, added_then: @added }
  if not steps.undo(edit step) { return none }
  kept = now.drawn.tiles.filter(tile => @added.has(tile.id))
  drawn = step.version.drawn.after_adding(kept) else fail NoRoom {}
  @steps = steps
  for id in step.added_then { @note_added(id) }
  Version { ..step.version, drawn }
}

// Returns none if there's no step to redo. This goes back to just what an Undo left, so it takes
// away only a tile that the step deleted.
pub fn History.redo(edit self, now: Version) -> Version? {
  var step = Step { version: now, added_then: @added }
  if not @steps.redo(edit step) { return none }
  @added = step.added_then
  step.version
}
