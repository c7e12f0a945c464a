// The tile that's being drawn. Nothing here is saved until it's added.
import router
import extra/undo
import widgets/dialog
import ../rules/borders
import ../rules/draft { Draft }
import ../rules/palette { Ink }
import ../rules/picture { Pixel, all_pixels }
import ../rules/scene { Cell, Scene, all_cells }
import ../rules/tile { Drawing }
import ./trying
import ./work

const question = "Discard your drawing?"

// The cell that's being drawn for, while the editor is open.
pub var cell: Cell? = none
pub var draft = Draft.for_cell(Scene(), all_cells[0])

pub var ink = Ink.red
pub var is_picking = false

// How many pixels "Match the borders" changed, until the drawing or its palette next changes.
pub var matched_count: Int? = none

// A pointer that's down, where it last was, and the drawing from before.
data Stroke { pointer: Int, at: (Int, Int), before: Drawing }

var stroke: Stroke? = none
var history = undo.History<Drawing>.new()

pub live can_undo = @history.can_undo()
pub live can_redo = @history.can_redo()

// A stroke that's under way counts, though it isn't in the history yet.
live has_stroke_to_lose =
  @cell is not none and (@can_undo or (@stroke is some(stroke) and stroke.before != @draft.drawing))

task ask_before_leaving {
  run while @has_stroke_to_lose

  await router.ask_before_leaving(question)
}

pub fn open(for_cell: Cell, start: Draft) {
  @cell = for_cell
  @draft = start
  @is_picking = false
  @matched_count = none
  @stroke = none
  @history.clear()
  trying.editor_opened()
}

pub fn change_draft(change: fn(edit Draft)) {
  var next = @draft
  change(edit next)
  if next.drawing != @draft.drawing or next.palette != @draft.palette { @matched_count = none }
  @draft = next
}

pub fn choose_ink(chosen: Ink) {
  @ink = chosen
  @is_picking = false
}

pub fn toggle_picking() { @is_picking = not @is_picking }

// `at` is in the tile's own pixels, and may be outside it. A second finger is ignored.
pub fn press(pointer: Int, at: (Int, Int)) {
  if @stroke is some(stroke) and stroke.pointer != pointer { return }
  end_stroke()
  if @is_picking {
    if Pixel.inside(at.0, at.1) is some(pixel) { choose_ink(@draft.drawing[pixel.index()]) }
    return
  }

  @stroke = Stroke { pointer, at, before: @draft.drawing }
  drag(pointer, at)
}

pub fn drag(pointer: Int, to: (Int, Int)) {
  held = (copy @stroke) else return
  if held.pointer != pointer { return }
  color = @ink
  change_draft(it => it.paint_line(held.at, to, color))
  @stroke = Stroke { ..held, at: to }
}

pub fn release(pointer: Int) {
  if @stroke?.pointer == pointer { end_stroke() }
}

fn end_stroke() {
  ended = @stroke.take() else return
  if ended.before != @draft.drawing { @history.record(ended.before) }
}

pub fn step_back() {
  end_stroke()
  if @history.undo(edit @draft.drawing) { @matched_count = none }
}

pub fn step_forward() {
  end_stroke()
  if @history.redo(edit @draft.drawing) { @matched_count = none }
}

pub fn match_borders(in_cell: Cell) {
  end_stroke()
  before = copy @draft.drawing
  @draft.drawing = borders.match_borders(work.scene, in_cell, @draft.palette, before)
  @matched_count = all_pixels.count(pixel => before[pixel.index()] != @draft.drawing[pixel.index()])
  if @matched_count != 0 { @history.record(before) }
}

// Returns false if it was refused, and then the drawing stays in the editor.
pub fn add_and_place(in_cell: Cell) -> Bool {
  look = @draft.finished() else return false
  if not work.add_and_put(in_cell, look) { return false }
  @cell = none
  true
}

pub action close() {
  skip if running

  end_stroke()
  if @has_stroke_to_lose {
    detail = "It hasn't been added to the library."
    if not await dialog.confirm(question, detail: detail, accept: "Discard", is_destructive: true) {
      return
    }
  }

  @cell = none
}
