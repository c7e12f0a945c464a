import test_tabs { css, open_tab }
import ../art/bitmap { color_in }
import ../page { cell, png_of }

with test_tabs

const road_end = ".offer:has([aria-label='Place Road end by Ines'])"
const summer_dirt = 0xcfa56b

test "a card's picture and warning follow its arrows, and start over at the next selection" {
  tab = open_tab("/")
  tab.click(cell("I6"))
  expect color_in(png_of(tab, "{road_end} .trial"), 15, 7) == summer_dirt

  // Now the road heads west, into the side of the river.
  tab.click("Previous look of Road end by Ines")
  expect color_in(png_of(tab, "{road_end} .trial"), 0, 7) == summer_dirt
  expect tab.texts(css("{road_end} .strands")) == ["Nothing would fit H6"]

  tab.click(cell("B5"))
  tab.click(cell("I6"))
  expect tab.texts(css(road_end)) == ["Road end Ines Turned left 1/4"]
}

test "a card and the close-up are centered on the selected cell" {
  tab = open_tab("/")
  tab.click(cell("B5"))
  expect tab.attribute(css("{road_end} .in-place"), "viewBox") == "14 62 20 20"
  expect tab.attribute(css(".loupe .in-place"), "viewBox") == "10 58 28 28"
}
