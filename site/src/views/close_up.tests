import test_tabs { css, open_tab }
import ../art/bitmap { color_in }
import ../helpers/page { card, cell, contents, marks, picture, png_of }

with test_tabs

test "a road that stops short is marked on just the four pixels where the road goes on" {
  tab = open_tab("/")
  tab.click(cell("B5"))
  tab.hover("Place Road end by Ines")
  expect tab.texts(css(".notes strong")) == ["4 pixels off."]
  for part in [".loupe", ".board", card("Road end by Ines")] {
    expect marks(tab, part) == [(15, 6), (15, 7), (15, 8), (15, 9)]
    expect tab.attribute(css("{part} g:has(> .mark)"), "transform") == "translate(16 64)"
  }
}

test "the marks are the pixels that differ between the pictures that are really shown" {
  tab = open_tab("/")
  tab.click(cell("B5"))
  scene = picture(tab)
  for name in ["Lane by Priya", "Lane by Bram", "Road end by Kofi", "Junction by Ines"] {
    tab.hover("Place {name}")
    tile = png_of(tab, ".loupe .trial")
    var wrong = Set<(Int, Int)>()
    for i in 0..16 {
      for (x, y, dx, dy) in [(i, 0, 0, -1), (15, i, 1, 0), (i, 15, 0, 1), (0, i, -1, 0)] {
        if color_in(tile, x, y) != color_in(scene, 16 + x + dx, 64 + y + dy) { wrong.add((x, y)) }
      }
    }

    expect Set.of(marks(tab, ".loupe")) == wrong
  }
}

test "a preview crosses out the hole that it would strand, and changes nothing" {
  tab = open_tab("/")
  tab.click(cell("I6"))
  tab.hover("Place Lane by Ines")
  expect tab.texts(css(".caution")) == ["With this here, nothing in the library fits H6 exactly."]
  expect tab.attribute(css(".board g:has(> .dead-end)"), "transform") == "translate(112 80)"
  tab.hover(css("h1"))
  expect tab.is_visible("I6 is a hole") and tab.count(css(".board .dead-end")) == 0
  expect tab.is_disabled("Undo")
}

test "a warning comes true" {
  tab = open_tab("/")
  tab.click(cell("I6"))
  tab.click("Place Lane by Ines")
  tab.click(cell("H6"))
  expect tab.texts(css(".exact h3")) == ["Exact fits 0"]
  expect tab.has_text(css(".exact"), "Nothing in the library fits here exactly.")
}

test "where nothing fits, the list suggests drawing a tile" {
  tab = open_tab("/")
  for target in ["Place Stream by Kofi", cell("I6")] { tab.click(target) }
  expect tab.texts(css(".exact p")) == [
    "Nothing in the library fits here exactly. Try a near fit, change a neighbor, or draw a tile.",
  ]
}

test "a placed tile is described, and can be lifted out" {
  tab = open_tab("/")
  tab.click(cell("D1"))
  expect tab.texts(css(".notes h2, .notes .muted, .notes strong"))
    == ["Pine by Ines", "Forest · Upright", "Exact fit."]
  tab.click("Lift out")
  expect contents(tab, "D1") == "hole"
  expect color_in(picture(tab), 56, 8) is none
}
