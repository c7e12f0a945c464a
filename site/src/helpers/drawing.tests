// Working the editor, and reading it back.
import test_tabs { BrowserTab, css }
import ../art/bitmap { Bitmap }
import ../rules/samples { as_drawn, dotted, scene_with }
import ./generated { generated }
import ./page { cell, open_with, png_of }

pub const discard_question = "Discard your drawing?"

// Where the middle of the tile's pixel (x, y) is in the canvas.
pub fn spot(tab: BrowserTab, x: Int, y: Int) -> (F64, F64) {
  scale = tab.bounding_box(css(".canvas")).width / 24.0
  ((F64(x) + 4.5) * scale, (F64(y) + 4.5) * scale)
}

pub fn point_at_pixel(tab: BrowserTab, x: Int, y: Int) {
  (left, top) = spot(tab, x, y)
  tab.point_at(css(".canvas"), left, top)
}

// Presses at the first pixel, and drags through the others.
pub fn paint(tab: BrowserTab, path: [(Int, Int)]) {
  for at, (x, y) in path {
    point_at_pixel(tab, x, y)
    if at == 0 { tab.pointer_down() }
  }

  tab.pointer_up()
}

pub fn drawing(tab: BrowserTab) -> List<u8> { png_of(tab, ".canvas .trial") }

// Whether it's plain summer grass with just these pixels red.
pub fn has_dots(tab: BrowserTab, dots: [(Int, Int)]) -> Bool {
  drawing(tab) == Bitmap.of_picture(as_drawn(dotted(dots)).picture).png()
}

pub fn findings(tab: BrowserTab) -> Text { tab.texts(css(".findings")).join("") }

pub fn add_as(tab: BrowserTab, name: Str) {
  tab.type("Name", name)
  tab.click("Add and place")
}

pub fn draw_at(tab: BrowserTab, name: Str) {
  for target in [cell(name), "Draw a tile"] { tab.click(target) }
}

// Adds and places a tile called Dot, which has one red pixel.
pub fn add_dot(tab: BrowserTab, at: Str, dot: (Int, Int) = (1, 0)) {
  draw_at(tab, at)
  paint(tab, [dot])
  add_as(tab, "Dot")
}

// A1 has grass on two sides, so few tiles are listed for it.
pub fn open_corner() -> BrowserTab {
  grass = generated("Grass", :ines)
  tab = open_with(scene_with([(1, 0, grass), (0, 1, grass)]))
  draw_at(tab, "A1")
  tab
}
