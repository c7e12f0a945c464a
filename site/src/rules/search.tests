import ./look { looks_of }
import ./samples { dotted, middle, scene_with }

test "a tile is turned to meet its neighbor, unless it's upright" {
  scene = scene_with([(4, 4, dotted([(15, 2)]))])
  free = search(looks_of(dotted([(2, 0)])), scene, middle)
  expect free.filter(found => found.is_exact()).map(found => found.look.turn) == [:mirrored_left]

  upright = search(looks_of(dotted([(2, 0)], is_upright: true)), scene, middle)
  expect upright.map(found => found.clashes) == [[Pixel { x: 0, y: 2 }]]
}

test "fifteen wrong pixels are near, and sixteen aren't" {
  library = looks_of(dotted([], ground: :red))
  expect search(library, scene_with([(4, 4, dotted([(15, 0)]))]), middle).size == 1
  expect search(library, scene_with([(4, 4, dotted([]))]), middle).is_empty()
}

test "a candidate warns of a hole that nothing can fill, until the library has a filler" {
  pointing_east = looks_of(dotted([(15, 3)], is_upright: true))
  expect search(pointing_east, Scene(), middle)[0].dead_ends == [:east, :west]
  expect search(pointing_east + looks_of(dotted([])), Scene(), middle)[0].dead_ends == [:east]

  // This one answers it only when turned.
  library = pointing_east + looks_of(dotted([(3, 0)]))
  expect search(library, Scene(), middle)[0].dead_ends == []
}

test "neither the scene's edge nor a placed neighbor is a hole" {
  pointing_east = looks_of(dotted([(15, 3)], is_upright: true))
  expect search(pointing_east, Scene(), Cell { column: 15, row: 4 })[0].dead_ends == [:west]
  expect search(pointing_east, scene_with([(6, 4, dotted([]))]), middle)[0].dead_ends == [:west]
}

test "the next hole's other neighbors count, and the tile being replaced doesn't" {
  (grass, water) = (dotted([]), dotted([], ground: :water))
  scene = scene_with([(5, 4, grass), (7, 4, water)])
  found = search(looks_of(grass) + looks_of(water), scene, middle)
  expect found[0].dead_ends == [:east]
  expect found[1].dead_ends == []
}
