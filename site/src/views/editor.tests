// Painting a tile, its details, and the marks and warnings that it gets.
import test_tabs { css, open_tab }
import ../art/bitmap { color_in }
import ../helpers/drawing {
  add_as, draw_at, drawing, findings, has_dots, open_corner, paint, point_at_pixel, spot,
}
import ../helpers/generated { generated }
import ../helpers/page { card, choose, contents, marks, open_with, progress }
import ../helpers/tuft { harbor_with_stream }
import ../rules/look { Look }
import ../rules/samples { scene_with }
import ../rules/scene { Scene }

with test_tabs

test "a click or a drag is one stroke, which can be undone, and the marks follow it" {
  set_time_limit(120s)
  tab = open_corner()
  paint(tab, [(3, 3)])
  paint(tab, [(13, 2), (17, 2), (17, 9), (15, 9)])
  point_at_pixel(tab, 8, 8)
  expect has_dots(tab, [(3, 3), (13, 2), (14, 2), (15, 2), (15, 9)])
  expect marks(tab, ".canvas") == [(15, 2), (15, 9)] and findings(tab) == "2 pixels off."

  tab.click("Undo stroke")
  expect has_dots(tab, [(3, 3)]) and findings(tab) == "Exact fit."
  tab.press("ctrl+z")
  expect has_dots(tab, []) and tab.is_disabled("Undo stroke")
  tab.press("ctrl+shift+z")
  expect has_dots(tab, [(3, 3)])
}

test "a color is picked up from the drawing, and a change of palette recolors it" {
  set_time_limit(120s)
  tab = open_corner()
  expect tab.count(css(".inks button")) == 29
  tab.click("Light leaf")
  paint(tab, [(5, 5)])
  for label in ["Sand", "Pick a color"] { tab.click(label) }
  paint(tab, [(5, 5), (5, 6)])
  paint(tab, [(9, 9)])
  places = [(5, 5), (5, 6), (9, 9)]
  expect places.map(((x, y)) => color_in(drawing(tab), x, y)) == [0x52a34e, 0x74b84f, 0x52a34e]
  tab.click("Autumn")
  expect places.map(((x, y)) => color_in(drawing(tab), x, y)) == [0xe88a3a, 0xc4a94c, 0xe88a3a]
  expect tab.attribute(css(".inks [aria-pressed=true]"), "style")?.contains("232, 138, 58") == true
}

test "on a phone, a finger paints without scrolling, and the tile is added" {
  set_time_limit(120s)
  tab = open_corner()
  tab.resize(320, 640)
  before = tab.bounding_box(css(".canvas"))
  (from, to) = (spot(tab, 2, 15), spot(tab, 2, 12))
  tab.finger_down(css(".canvas"), from.0, from.1)
  tab.finger_move(css(".canvas"), to.0, to.1)
  tab.finger_up()
  expect has_dots(tab, [(2, 12), (2, 13), (2, 14), (2, 15)])
  expect tab.bounding_box(css(".canvas")) == before
  expect before.x > 0.0 and before.x + before.width < 320.0
  expect not tab.overflows_horizontally(css(".editor"))
  tab.type("Name", "Post")
  tab.tap("Add and place")
  expect contents(tab, "A1") == "Post by Bram"
}

test "a tile has the looks that its pixels and its permissions give" {
  set_time_limit(480s)
  tab = open_with(Scene())
  for (name, dot, tick, looks) in [
    ("A1", none, none, "1 look"),
    ("C1", some((0, 0)), none, "4 different looks"),
    ("E1", some((1, 0)), none, "8 different looks"),
    ("G1", some((0, 0)), some("Winter swap"), "8 different looks"),
    ("I1", some((1, 0)), some("Upright"), "1 look"),
  ] {
    draw_at(tab, name)
    expect has_dots(tab, [])
    if dot is some(pixel) { paint(tab, [pixel]) }
    if tick is some(label) { tab.click(label) }
    add_as(tab, "Dot")
    tab.click("About this tile")
    expect tab.is_visible(looks)
    tab.click("Close")
  }
}

test "a name must have 1 to 24 characters, and the details are the tile's" {
  set_time_limit(120s)
  tab = open_corner()
  for name in [Text("   "), "x".repeat(25)] {
    tab.type("Name", name)
    tab.press("enter")
    expect tab.is_disabled("Add and place")
      and tab.is_visible("Give it a name of 1 to 24 characters.")
  }

  tab.type("Artist", "Priya")
  tab.type("Terrain", "Crag")
  add_as(tab, " {"W".repeat(24)} ")
  expect contents(tab, "A1") == "{"W".repeat(24)} by Priya"
  expect tab.texts(css(".notes .muted")) == ["Crag · Not turned"]
  expect not tab.overflows_horizontally(css(".offer:has(.drawn-here)"))
}

test "between two seasons, the borders can't be matched, and the page says why" {
  set_time_limit(120s)
  grass = generated("Grass", :ines)
  autumn = Look.of(grass, :unturned, :autumn)
  tab = open_with(scene_with([(1, 0, grass)]).after_putting(Cell { column: 0, row: 1 }, autumn))
  draw_at(tab, "A1")
  expect marks(tab, ".canvas") == List.filled_by(16, x => (Int(x), 15))
  tab.click("Match the borders")
  expect has_dots(tab, []) and tab.is_disabled("Undo stroke")
  expect tab.texts(css(".outcome")) == [
    "Changed nothing. The summer palette lacks the color for 15 pixels. Two neighbors disagree at 1 corner.",
  ]

  tab.click("Autumn")
  expect marks(tab, ".canvas") == List.filled_by(16, y => (15, Int(y)))
  expect not tab.has_text(css(".editor"), "lacks")
  add_as(tab, "Between")
  expect progress(tab) == "141 holes · 1 that nothing fits · 2 tiles clash"
  expect tab.attribute(css(".board g:has(> .dead-end)"), "transform") == "translate(16 16)"
}

test "a hole in Winter pass starts in winter" {
  set_time_limit(240s)
  tab = open_tab("/")
  choose(tab, "Winter pass")
  draw_at(tab, "B6")
  expect tab.texts(css(".segmented [aria-pressed=true]")) == ["Winter"]
  expect color_in(drawing(tab), 8, 8) == 0xe6eef7
}

test "the editor names a stranded hole just as the finished tile's card does" {
  set_time_limit(120s)
  tab = open_with(harbor_with_stream())
  draw_at(tab, "I6")
  tab.click("Match the borders")
  paint(tab, [(15, 4)])
  is_upright = each(false, true)
  tab.click("Upright")
  if not is_upright { tab.click("Upright") }
  said = findings(tab)
  add_as(tab, "Spot")
  warnings = tab.texts(css(".offer:has(.placed) .strands"))
  expect said == (["Exact fit"] + warnings).map(part => "{part}.").join(" ")
  expect warnings == ["Nothing would fit J6"]
}
