import test_tabs { css, open_tab }
import ../page { cell, contents }

with test_tabs

test "a hole can be filled, emptied and filled again without a pointer" {
  tab = open_tab("/")
  for key in ["n", "t", "enter"] { tab.press(key) }
  expect contents(tab, "I6") == "Grass by Ines"
  tab.press("x")
  expect tab.is_visible("I6 is a hole")
  tab.press("ctrl+z")
  expect contents(tab, "I6") == "Grass by Ines"
}

test "the arrows move the selection, and stop at the scene's edge" {
  tab = open_tab("/")
  tab.click(cell("B5"))
  for key in ["left", "left", "up"] { tab.press(key) }
  expect tab.is_visible("What fits A4") and tab.is_focused(cell("A4"))
}

test "shortcuts leave the scene alone while the help is open" {
  tab = open_tab("/")
  tab.click(cell("D1"))
  tab.press("?")
  expect tab.count(css("dialog")) == 1
  for key in ["x", "escape"] { tab.press(key) }
  expect contents(tab, "D1") == "Pine by Ines"
}
