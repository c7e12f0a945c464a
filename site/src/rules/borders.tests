import ./look { Look }
import ./samples { dotted, middle }

// Each neighbor of the middle cell is one ink in one palette, in the order north, east, south,
// west.
fn surrounded(neighbors: [(Ink, Palette)?]) -> Scene {
  var scene = Scene()
  for at, (across, down) in [(0, -1), (1, 0), (0, 1), (-1, 0)] {
    (ink, palette) = neighbors[at] else continue
    look = Look.of(dotted([], ground: ink, swaps: Palette.all), :unturned, palette)
    scene.put(Cell { column: middle.column + across, row: middle.row + down }, look)
  }

  scene
}

test "a border takes its neighbor's colors, pixel by pixel, and nothing else changes" {
  east = Look.of(dotted([(0, 3), (1, 5)]), :unturned, :summer)
  scene = Scene().after_putting(Cell { column: middle.column + 1, row: middle.row }, east)
  matched = match_borders(scene, middle, :summer, dotted([(15, 9), (14, 9), (0, 0)]).drawing)
  expect matched == dotted([(15, 3), (14, 9), (0, 0)]).drawing
}

test "a missing color and a disputed corner are left, and told apart" {
  scene = surrounded([(:red, :autumn), (:water, :winter), none, (:grass, :autumn)])
  expect unmatchable(scene, middle, :summer) == Unmatchable { missing_color: 15, two_colors: 2 }
  expect unmatchable(scene, middle, :autumn) == Unmatchable { missing_color: 0, two_colors: 2 }

  matched = match_borders(scene, middle, :summer, [:glow; 256])
  expect [(0, 0), (1, 0), (15, 0), (15, 1), (15, 15), (0, 1), (0, 15), (7, 15)].map(
    ((x, y)) => matched[16 * y + x].name
  ) == ["glow", "red", "glow", "water", "water", "glow", "glow", "glow"]
}

test "the best palette goes by the colors that it has, and a tie by the season" {
  (neighbors, best) = each(
    (surrounded([none, none, none, none]), Palette.summer),
    (surrounded([(:water, :spring), none, none, none]), Palette.summer),
    (surrounded([(:roof, :spring), none, none, none]), Palette.spring),
    (surrounded([(:grass, :spring), none, (:leaf, :winter), none]), Palette.winter),
    (surrounded([(:grass, :winter), (:grass, :autumn), none, none]), Palette.autumn),
    (surrounded([(:grass, :spring), (:grass, :summer), (:dirt, :spring), none]), Palette.spring),
  )
  expect best_palette(neighbors, middle) == best
}
