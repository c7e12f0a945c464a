import test_tabs { css, open_tab }
import ../helpers/page { cell, contents, open_with }
import ../rules/scene { Scene }

with test_tabs

test "a hole can be filled, emptied and filled again without a pointer" {
  tab = open_tab("/")
  for key in ["n", "t", "enter"] { tab.press(key) }
  expect contents(tab, "I6") == "Grass by Ines"
  tab.press("x")
  expect tab.is_visible("I6 is a hole")
  tab.press("ctrl+z")
  expect contents(tab, "I6") == "Grass by Ines"
}

test "the arrows move the selection, and stop at the scene's edge" {
  tab = open_tab("/")
  tab.click(cell("B5"))
  for key in ["left", "left", "up"] { tab.press(key) }
  expect tab.is_visible("What fits A4") and tab.is_focused(cell("A4"))
}

test "shortcuts leave the scene alone while the help is open" {
  tab = open_tab("/")
  tab.click(cell("D1"))
  tab.press("?")
  expect tab.count(css("dialog")) == 1
  for key in ["x", "escape"] { tab.press(key) }
  expect contents(tab, "D1") == "Pine by Ines"
}

test "each arrow goes its own way" {
  tab = open_tab("/")
  tab.click(cell("B5"))
  for (key, name) in [("right", "C5"), ("down", "C6"), ("left", "B6"), ("up", "B5")] {
    tab.press(key)
    expect tab.is_visible("What fits {name}") and tab.is_focused(cell(name))
  }
}

test "the keys redo, and browse the library" {
  tab = open_tab("/")
  tab.click(cell("D1"))
  for key in ["x", "ctrl+z", "ctrl+shift+z", "b"] { tab.press(key) }
  expect contents(tab, "D1") == "hole" and tab.is_visible("The whole library")
}

test "a preview ends at the next hole, though its card keeps the focus" {
  set_time_limit(120s)
  tab = open_with(Scene())
  tab.press("t")
  expect tab.texts(css(".notes h2")) == ["Grass by Ines"]
  tab.press("n")
  expect tab.texts(css(".notes h2")) == ["I6 is a hole"]
  tab.press("t")
  expect tab.texts(css(".notes h2")) == ["Grass by Ines"]
}
