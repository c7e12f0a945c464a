import test_tabs { BrowserTab, css, open_tab }
import ../helpers/page { cell, contents, open_sheet }

with test_tabs

fn sheet_of(title: Str) -> BrowserTab {
  tab = open_tab("/")
  open_sheet(tab, title)
  tab
}

test "a straight lane has two turns in each of its three palettes" {
  tab = sheet_of("Lane by Yuki")
  expect tab.is_visible("6 different looks") and tab.count(css(".looks img")) == 6
  pictures = List.filled_by(6, at => tab.attribute(css(".looks :nth-child({at + 1}) img"), "src"))
  expect Set.of(pictures).size == 6
  expect tab.texts(css(".permissions")) == [
    "It may be turned and flipped. It was drawn in winter colors, and may be swapped to summer or spring.",
  ]
}

test "a look lists the holes that it fits, with their warnings, and can be placed in one" {
  tab = sheet_of("Lane by Yuki")
  expect tab.is_visible("Nowhere yet. A look that joins the scene has a green dot.")
  expect tab.name_of(css(".joins")) == "Not turned, summer swap"
  tab.click(css(".looks [aria-label='Not turned, summer swap']"))
  expect tab.texts(css(".spot")) == ["Place in B5", "Place in I6 Nothing would fit H6"]
  tab.click("Place in B5")
  expect contents(tab, "B5") == "Lane by Yuki" and tab.count(css(".tile-sheet")) == 0
  expect tab.is_visible("What fits B5")
}

test "an upright tile has just one look in each palette" {
  tab = open_tab("/")
  tab.click(cell("D1"))
  tab.click("About this tile")
  expect tab.is_visible("4 different looks")
  expect tab.has_text(css(".permissions"), "It's upright, so it's never turned or flipped.")
}
