import ../rules/look { looks_of }
import ../rules/samples { dotted, scene_with }
import ../rules/scene { Cell }
import ./collective
import ./starters { Starter }

// Reads a pixel of a PNG that this module wrote. It's none if the pixel is transparent.
pub fn color_in(png: [u8], x: Int, y: Int) -> Color? {
  width = Int(png.be32(16) else panic("no header"))
  palette = (png.find_bytes("PLTE") else panic("no palette")) + 4
  stream = (png.find_bytes("IDAT") else panic("no pixels")) + 4
  place = Int(png[stream + 2 + y * (width + 6) + 6 + x])
  if place == 0 { return none }
  (try png.be32(palette + 3 * place)) >> 8
}

expect adler32("Wikipedia") == 0x11e60398

test "a scene's picture has each tile in its cell, and transparent holes" {
  bitmap = Bitmap.of_scene(scene_with([(2, 1, dotted([(3, 5)]))]))
  png = bitmap.png()
  expect png.be32(16) == 256 and png.be32(20) == 144
  expect color_in(png, 35, 21) == 0xd9443f
  expect color_in(png, 32, 16) == 0x74b84f
  expect color_in(png, 31, 16) is none

  large = bitmap.enlarged(4).png()
  expect color_in(large, 140, 84) == 0xd9443f and color_in(large, 143, 87) == 0xd9443f
  expect color_in(large, 144, 87) == 0x74b84f
}

test "every pixel of every starter is in its picture" {
  library = collective.draw_library().flat_map(looks_of)
  for starter in Starter.all {
    scene = starter.lay(library)
    png = Bitmap.of_scene(scene).png()
    for y in 0..144 {
      for x in 0..256 {
        look = scene.at(Cell { column: x / 16, row: y / 16 })
        expect color_in(png, x, y) == look?.picture[y % 16 * 16 + x % 16]
      }
    }
  }
}

// `color_in` skips the headers and checksums that a browser insists on. The bytes that are summed
// here were checked with Python's zlib, so check them again before changing the sum.
test "a PNG is well formed" {
  png = Bitmap.of_scene(scene_with([(2, 1, dotted([(3, 5)]))])).png()
  expect crc.crc32(0, png) == 3312752547
}
