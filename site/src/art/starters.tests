import ../rules/fit { is_exact }
import ../rules/look { looks_of }

test "each starter has just the holes in its plan, and every tile in it joins its neighbors" {
  library = collective.draw_library().flat_map(looks_of)
  for starter in Starter.all {
    scene = starter.lay(library)
    lines = starter.plan.lines()
    expect scene.holes() == all_cells.filter(cell => symbol(lines, cell, 1, 1) == '?')
    for cell in all_cells {
      if scene.at(cell) is some(look) { expect is_exact(scene, cell, look.picture) }
    }
  }
}
