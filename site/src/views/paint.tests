// The colors that a browser really paints, read from screenshots. These need `--scripts`.
import test_tabs { BrowserTab, css, open_tab, wait }
import ../helpers/page { card, cell }
import ../rules/picture { Pixel, pixel_count, tile_size }

data ScreenPoint { x: Int, y: Int }
data Rgb { r: Int, g: Int, b: Int }

port Screenshots {
  colors(name: Str, points: [ScreenPoint]) -> List<Rgb>
}

with test_tabs
with Screenshots = process("host/screenshots.py")

fn Rgb.is_pink(self) -> Bool { @r > 200 and @g < 70 and 140 < @b < 210 }
fn Rgb.is_amber(self) -> Bool { @r > 200 and 150 < @g < 210 and @b < 90 }
fn Rgb.is_dark(self) -> Bool { @r < 70 and @g < 70 and @b < 70 }

// The window is large, so that each mark covers some whole pixels of the screen.
fn photograph(name: Str, hole: Str, title: Str, turn: Str) -> BrowserTab {
  tab = open_tab("/")
  tab.resize(1920, 1400)
  tab.click(cell(hole))
  tab.hover("Place {title}")
  expect tab.texts(css("{card(title)} .treatment")) == [turn]
  wait(1s)
  tab.screenshot(name)
  tab
}

// `target` is one tile big, and each spot is an (x, y) in that tile's own pixels.
fn colors_at(tab: BrowserTab, name: Str, target: Str, spots: [(F64, F64)]) -> List<Rgb> {
  box = tab.bounding_box(target)
  scale = box.width / F64(tile_size)
  Screenshots.colors(name, spots.map(((x, y)) => ScreenPoint {
    x: whole(box.x + x * scale),
    y: whole(box.y + y * scale),
  }))
}

fn whole(length: F64) -> Int { length.floor().to_int() else panic("it isn't on the screen") }

test "a near fit's wrong pixels are painted pink, and none of its others is" {
  set_time_limit(120s)
  tab = photograph("near-fit", "B5", "Road end by Ines", "Turned right")
  pixels = List.filled_by(pixel_count, index => Pixel.at(index))
  middles = pixels.map(pixel => (F64(pixel.x) + 0.5, F64(pixel.y) + 0.5))
  for part in [".board", ".loupe", "[aria-label='Place Road end by Ines']"] {
    colors = colors_at(tab, "near-fit", css("{part} .trial"), middles)
    pink = pixels.filter(pixel => colors[pixel.index()].is_pink())
    expect (part, pink) == (part, [6, 7, 8, 9].map(y => Pixel { x: 15, y }))
  }
}

test "a hole that would be stranded is painted with amber stripes round an amber cross" {
  set_time_limit(120s)
  tab = photograph("stranded", "H6", "Stream by Kofi", "Not turned")

  // Each side crosses five or six stripes, and the selected cell's ring may hide one.
  along = List.filled_by(64, step => (F64(step) + 0.5) / 4.0)
  for edge in [0.5, 15.5] {
    for side in [along.map(x => (x, edge)), along.map(y => (edge, y))] {
      expect 4 <= amber_bands(colors_at(tab, "stranded", cell("I6"), side)) <= 6
    }
  }

  arms = [(6.0, 6.0), (10.0, 6.0), (8.0, 8.0), (6.0, 10.0), (10.0, 10.0)]
  gaps = [(8.0, 5.0), (5.0, 8.0), (11.0, 8.0), (8.0, 11.0)]
  expect colors_at(tab, "stranded", cell("I6"), arms).all(color => color.is_amber())
  expect colors_at(tab, "stranded", cell("I6"), gaps).all(color => color.is_dark())
}

fn amber_bands(line: [Rgb]) -> Int {
  var bands = 0
  for at, color in line {
    if color.is_amber() and (at == 0 or not line[at - 1].is_amber()) { bands += 1 }
  }

  bands
}
