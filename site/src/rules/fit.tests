import ./samples { as_drawn, dotted, middle, scene_with }

fn marks(scene: Scene, cell: Cell, dots: [(Int, Int)]) -> List<(Int, Int)> {
  look = as_drawn(dotted(dots))
  found = clashes(scene, cell, look.picture)
  expect is_exact(scene, cell, look.picture) == found.is_empty()
  found.map(pixel => (Int(pixel.x), Int(pixel.y))).sorted()
}

test "each neighbor is met along the border that it shares" {
  scene = scene_with([
    (5, 3, dotted([(1, 15), (9, 0)])),
    (6, 4, dotted([(0, 2), (15, 9)])),
    (5, 5, dotted([(3, 0), (9, 15)])),
    (4, 4, dotted([(15, 4), (0, 9)])),
  ])
  expect marks(scene, middle, []) == [(0, 4), (1, 0), (3, 15), (15, 2)]
  expect marks(scene, middle, [(0, 4), (1, 0), (3, 15), (15, 2), (8, 8)]) == []
}

test "a corner that disagrees with two neighbors is one pixel" {
  scene = scene_with([(5, 3, dotted([])), (4, 4, dotted([]))])
  expect marks(scene, middle, [(0, 0)]) == [(0, 0)]
}

test "holes, diagonal cells and the cell's own tile ask for nothing" {
  water = dotted([], ground: :water)
  expect marks(scene_with([(4, 3, water), (5, 4, water)]), middle, [(0, 0)]) == []
}

test "the scene doesn't wrap from the end of one row to the start of the next" {
  scene = scene_with([(15, 0, dotted([], ground: :water))])
  expect marks(scene, Cell { column: 0, row: 1 }, []) == []
}

expect middle.name() == "F5"
