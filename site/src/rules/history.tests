// Plays edits, Undos and Redos beside a model that remembers what each step did to the library.
import ./samples { dotted, scene_with }
import ./scene { Scene }
import ./tile { Tile }

// With so few tiles, one is often added, deleted and brought by a file in the same run.
type Few = Int where 0 <= it < 3

type Move = add(Few) | open(Few) | delete(Few) | lift | undo | redo

fn tile_of(number: Int) -> Frozen<Tile> {
  Frozen.of(Tile { ..dotted([]).value, id: :drawn("{number}") })
}

// A scene is the one tile that it has, if any.
fn saved_with(placed: Int?) -> Saved {
  Saved.of(if placed is some(number) { scene_with([(0, 0, tile_of(number))]) } else { Scene() })
}

// What a step does to the library when it's taken back, or taken again.
type Effect = nothing | brought(Int) | deleted(number: Int, was_mine: Bool)

data Model {
  room: Int,
  placed: Int? = none,
  library: List<Int> = [],
  mine: List<Int> = [],
  past: List<(Int?, Effect)> = [],
  future: List<(Int?, Effect)> = [],
}

// Returns false if the page would refuse it.
fn Model.change(edit self, move: Move) -> Bool {
  before = copy @placed
  var effect = Effect.nothing
  match move {
    :add(number) | :open(number) => {
      if not @library.has(number) {
        if @library.size == @room { return false }
        @library.push(number)
        if move is :open(_) { effect = :brought(number) }
      }

      if move is :add(_) { @mine.push(number) }
      @placed = number
    }
    :delete(number) => {
      if @placed == number or not @library.has(number) { return false }
      effect = @delete(number)
    }
    else => @placed = none
  }

  if @placed != before or effect != :nothing {
    @past.push((before, effect))
    if @past.size > 200 { _ = @past.remove(0) }
    @future.clear()
  }

  true
}

fn Model.delete(edit self, number: Int) -> Effect {
  was_mine = @mine.has(number)
  @library.retain(other => other != number)
  @mine.retain(other => other != number)
  :deleted(number, was_mine)
}

// Returns false if there's no room.
fn Model.undo(edit self) -> Bool {
  (before, done) = (copy @past.last()) else return true
  var undone = Effect.nothing
  match done {
    :brought(number) if not @mine.has(number) => {
      @library.retain(other => other != number)
      undone = done
    }
    :deleted(number, was_mine) if not @library.has(number) => {
      if @library.size == @room { return false }
      @library.push(number)
      if was_mine { @mine.push(number) }
      undone = done
    }
    else => {}
  }

  _ = @past.pop()
  @future.push((replace(edit @placed, before), undone))
  true
}

fn Model.redo(edit self) {
  (after, undone) = @future.pop() else return
  if undone is :brought(number) { @library.push(number) }
  done = if undone is :deleted(number, _) { @delete(number) } else { undone }
  @past.push((replace(edit @placed, after), done))
}

fn play(moves: [Move], room: Int) {
  others = List.filled_by(200 - room, at => tile_of(10 + at))
  full = Drawn().after_adding(others) else panic("they fit")
  var model = Model { room }, history = History()
  var now = Version { scene: saved_with(none), drawn: full }
  for move in moves {
    match move {
      :undo => {
        if not model.undo() {
          expect history.undo(now) fails NoRoom {}
        } else if history.undo(now) is some(before) {
          now = before
        }
      }
      :redo => {
        model.redo()
        if history.redo(now) is some(after) { now = after }
      }
      else => {
        if not model.change(move) { continue }
        drawn = match move {
          :add(number) | :open(number) =>
            now.drawn.after_adding([tile_of(number)]) else panic("there's room")
          :delete(number) => now.drawn.after_deleting(tile_of(number), Scene())
          else => now.drawn
        }

        next = Version { scene: saved_with(model.placed), drawn }
        if next != now { history.record(now, next) }
        if move is :add(number) { history.note_added(tile_of(number).id) }
        now = next
      }
    }

    held = now.drawn.tiles[others.size..].map(tile => tile.id.text())
    expect held.sorted() == model.library.sorted().map(number => "{number}")
    expect model.mine.all(number => held.has("{number}"))
    expect model.placed is none or held.has("{model.placed else 0}")
    expect now.scene == saved_with(model.placed)
    expect (history.can_undo(), history.can_redo())
      == (not model.past.is_empty(), not model.future.is_empty())
  }
}

// Each run ends by going all the way back, and all the way forward again.
test "only Delete takes away a tile that was added, whatever is undone and redone" (
  moves: List<Move>,
  is_cramped: Bool,
) {
  set_time_limit(120s)
  sweep = List.filled(moves.size, Move.undo) + List.filled(moves.size, Move.redo)
  play(moves + sweep, if is_cramped { 2 } else { 200 })
}

test "a tile that's added, deleted and brought by a file, in any order" {
  moves = each<List<Move>>(
    [:add(0), :lift, :delete(0), :open(0)],
    [:open(0), :lift, :delete(0), :add(0)],
    [:open(0), :lift, :delete(0), :open(0)],
    [:open(0), :lift, :undo, :add(0), :redo, :add(1)],
    [:add(0), :add(1), :delete(0), :add(2)],
  )
  play(moves + List.filled(4, Move.undo) + List.filled(4, Move.redo), 2)
}
