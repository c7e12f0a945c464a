import ./drawn { is_sound }
import ./samples { as_drawn, dotted, middle, scene_with }
import ./turn { Turn }

fn blank() -> Draft { Draft.for_cell(Scene(), middle) }

test "a copy of a generated tile starts as its look was shown, with its details and no swaps" {
  source = dotted([(2, 0), (5, 9)], artist: :yuki, terrain: :crag, swaps: [:winter])
  look = Look.of(source, each(Turn.all), :winter) else panic("it's permitted")
  copied = Draft.for_cell(Scene().after_putting(middle, look), middle).look()
  expect copied.picture == look.picture and is_sound(copied.tile)
  expect (copied.tile.name, copied.tile.artist, copied.tile.terrain) == ("Sample 0", :yuki, :crag)
  expect copied.tile.swaps == [] and not copied.tile.is_upright
}

test "a copy keeps its source's limits" {
  var draft = Draft.copy_of(as_drawn(dotted([], swaps: [:winter], is_upright: true)))
  draft.set_upright(false)
  for palette in Palette.all {
    draft.set_swap(palette, true)
    draft.set_palette(palette)
  }

  tile = draft.look().tile
  expect tile.is_upright and tile.palette == :winter and tile.swaps == [:summer]
}

test "a name loses the spaces at its ends, and then has 1 to 24 characters" {
  var draft = blank()
  for (typed, name) in [
    (" Old oak\u{a0}", "Old oak"),
    ("", ""),
    ("   ", ""),
    ("x".repeat(25), ""),
  ] {
    draft.name = typed
    expect (draft.finished()?.tile.name else "") == name
  }

  draft.name = " {"x".repeat(24)} "
  expect draft.finished() is some(look) and is_sound(look.tile)
}

test "a hole isn't stranded if the new tile could fill it, in a turn that it permits" {
  library = [as_drawn(dotted([]))]
  var draft = blank()
  draft.paint_line((15, 4), (15, 4), :red)
  expect draft.judge(library, Scene(), middle).dead_ends == []
  draft.set_upright(true)
  expect draft.judge(library, Scene(), middle).dead_ends == [:east]
}

test "a line has no gaps, and only its part inside the tile is painted" {
  (from, to, dots) = each<((Int, Int), (Int, Int), List<(Int, Int)>)>(
    ((3, 3), (3, 3), [(3, 3)]),
    ((0, 0), (3, 1), [(0, 0), (1, 0), (2, 1), (3, 1)]),
    ((5, 2), (5, -40), [(5, 2), (5, 1), (5, 0)]),
    ((17, 12), (13, 16), [(15, 14), (14, 15)]),
    ((-1, 0), (-1, 15), []),
  )
  var draft = blank()
  draft.paint_line(from, to, :red)
  expect draft.drawing == dotted(dots).drawing
}
