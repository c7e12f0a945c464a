import ./samples { as_drawn, dotted }

fn grass_with_holes(names: [Str]) -> Scene {
  var scene = Scene()
  grass = as_drawn(dotted([]))
  for cell in all_cells {
    if not names.has(cell.name()) { scene.put(cell, grass) }
  }

  scene
}

test "the next hole goes along the rows, and round to the top" {
  scene = grass_with_holes(["A1", "P1", "A2", "P9"])
  var visited = List<Text>(), cell: Cell? = none
  for _ in 0..5 {
    cell = next_hole(scene, cell)
    visited.push(cell?.name() else "none")
  }

  expect visited == ["A1", "P1", "A2", "P9", "A1"]
}

test "one wrong pixel in the last cell keeps a full scene from being finished" {
  var scene = grass_with_holes([])
  expect is_finished(scene)
  scene.put(Cell { column: 15, row: 8 }, as_drawn(dotted([(0, 15)])))
  expect not is_finished(scene)
  expect misfits(scene).map(cell => cell.name()) == ["O9", "P9"]
}
