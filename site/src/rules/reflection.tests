import ../art/collective
import ./look { looks_of }
import ./samples { as_drawn, dotted, middle, scene_with }

fn look_of(tile: Frozen<Tile>, turn: Turn, palette: Palette = :summer) -> Look {
  Look.of(tile, turn, palette) else panic("it isn't permitted")
}

test "columns change places in a mirror, and rows in a flip" {
  cells = [(0, 0), (1, 4), (8, 7)].map(((column, row)) => Cell { column, row })
  expect cells.map(cell => Reflection.mirror.of_cell(cell).name()) == ["P1", "O5", "H8"]
  expect cells.map(cell => Reflection.flip.of_cell(cell).name()) == ["A9", "B5", "I2"]
}

test "in any turn, a tile's dot goes to the opposite side, and its palette is kept" {
  look = look_of(dotted([(2, 0)], swaps: [:winter]), each(Turn.all), :winter)
  at = look.picture.find(0xd9443f) else panic("the dot has gone")
  (x, y) = (at % 16, at / 16)
  for (reflection, index) in [
    (Reflection.mirror, 16 * y + 15 - x),
    (Reflection.flip, 16 * (15 - y) + x),
  ] {
    reflected = reflection.of_look(look)
    expect reflected.picture.find(0xd9443f) == index and reflected.palette == :winter
  }
}

test "an upright tile moves, but isn't turned" {
  inn = dotted([(2, 0)], is_upright: true)
  scene = scene_with([(1, 2, inn)])
  expect Reflection.mirror.of_scene(scene) == scene_with([(14, 2, inn)])
  expect Reflection.flip.of_scene(scene) == scene_with([(1, 6, inn)])
}

test "each look of the library becomes one that its card lists, and comes back as it was" {
  set_time_limit(120s)

  // These have each kind of symmetry, and the water is the same in winter.
  symmetric = [
    dotted([], ground: :water, swaps: [:winter]),
    dotted([(7, 0), (8, 0)], ground: :water, swaps: [:winter]),
    dotted([(0, 7), (0, 8)]),
    dotted([(0, 0)]),
    dotted([(15, 0)]),
    dotted([(0, 0), (15, 15)]),
    dotted([(2, 0), (13, 15)]),
    dotted([(7, 0), (8, 0), (7, 15), (8, 15)]),
    dotted([(2, 0), (15, 2), (13, 15), (0, 13)]),
  ]

  for tile in symmetric + collective.draw_library() {
    looks = looks_of(tile)
    for look in looks {
      for reflection in Reflection.all {
        reflected = reflection.of_look(look)
        expect looks.has(reflected) and reflection.of_look(reflected) == look
      }
    }
  }
}

test "scenes count as equal whatever their turns are called, but not with another tile or palette" {
  water = dotted([], ground: :water, swaps: [:winter])
  scene = Scene().after_putting(middle, as_drawn(water))
  expect are_equal_but_for_turn_names(scene, scene.after_putting(middle, look_of(water, :left)))
  for other in [
    none,
    some(look_of(water, :unturned, :winter)),
    some(as_drawn(dotted([], ground: :water, id: 1))),
  ] {
    expect not are_equal_but_for_turn_names(scene, scene.after_putting(middle, other))
  }

  dot = Scene().after_putting(middle, as_drawn(dotted([(2, 0)])))
  expect not are_equal_but_for_turn_names(
    dot,
    dot.after_putting(middle, look_of(dotted([(2, 0)]), :left)),
  )
}
