import ../art/collective
import ../art/starters { Starter }
import ./look { looks_of }
import ./samples { dotted, middle, scene_with }
import ./scene { all_cells }
import ./survey

test "each starter can be finished without a clash" {
  set_time_limit(120s)
  library = collective.draw_library().flat_map(looks_of)
  for starter in Starter.all {
    scene = starter.lay(library)
    for seed in 0..3 {
      filled = fill(library, scene, seed)
      expect filled.holes().is_empty() and survey.misfits(filled).is_empty()
    }
  }
}

test "a hole that nothing fits stays a hole, and doesn't stop the rest" {
  scene = scene_with([(4, 4, dotted([(15, 2)]))])
  expect fill(looks_of(dotted([])), scene, 0).holes() == [middle]
}

test "an empty scene is filled with several terrains" {
  set_time_limit(120s)
  library = collective.draw_library().flat_map(looks_of)
  for seed in 0..5 {
    filled = fill(library, Scene(), seed)
    expect filled.holes().is_empty() and survey.misfits(filled).is_empty()
    expect Set.of(all_cells.map(cell => filled.at(cell)?.tile.terrain)).size >= 5
  }
}

// These three join so badly that the planner gives up on 64 holes, 56 of which still have a fit.
test "a hole that the planner gives up on is filled if anything fits it" {
  tiles = [
    dotted([(9, 15), (0, 9)], id: 0, is_upright: true),
    dotted([(0, 5)], id: 1, is_upright: true),
    dotted([(5, 15), (15, 5), (9, 15)], id: 2, is_upright: true),
  ]
  library = tiles.flat_map(looks_of)
  filled = fill(library, Scene(), 66)
  expect filled.holes() == survey.dead_holes(library, filled)
  expect survey.misfits(filled).is_empty()
}
