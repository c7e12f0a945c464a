import test_tabs { BoundingBox, css, open_tab }
import ../helpers/page { cell }

with test_tabs

// The left, top, width and height of `box` in the scene's own pixels, to the nearest one.
fn in_pixels(box: BoundingBox, scene: BoundingBox) -> List<F64> {
  [box.x - scene.x, box.y - scene.y, box.width, box.height].map(
    length => (length * 256.0 / scene.width).round()
  )
}

// The other tests read coordinates from the markup. This one measures where they're laid out.
test "on the screen, a cell's button, its preview and its marks lie on the scene's own pixels" {
  tab = open_tab("/")
  tab.click(cell("B5"))
  tab.hover("Place Road end by Ines")
  scene = tab.bounding_box(css(".board > svg"))
  expect in_pixels(tab.bounding_box(css("#scene-image")), scene) == [0.0, 0.0, 256.0, 144.0]
  expect in_pixels(tab.bounding_box(cell("P9")), scene) == [240.0, 128.0, 16.0, 16.0]
  for target in [cell("B5"), css(".board .trial")] {
    expect in_pixels(tab.bounding_box(target), scene) == [16.0, 64.0, 16.0, 16.0]
  }

  expect tab.bounding_boxes(css(".board .mark")).map(box => in_pixels(box, scene))
    == [70.0, 71.0, 72.0, 73.0].map(y => [31.0, y, 1.0, 1.0].list())
}

test "the close-up and each card show the scene round the tile" {
  tab = open_tab("/")
  expect tab.count(css(".in-place > use[href='#scene-image']:first-child"))
    == tab.count(css(".offer")) + 1
}
