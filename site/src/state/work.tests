import test_tabs { css, open_blank_tab, open_tab }
import ../page { cell, contents, open_with }
import ../rules/scene { all_cells }

with test_tabs

test "a tile is placed, replaced, undone and redone" {
  tab = open_tab("/")
  expect tab.is_disabled("Undo")
  tab.click(cell("B5"))
  tab.click("Place Lane by Ines")
  tab.click("Place Lane by Yuki")
  expect contents(tab, "B5") == "Lane by Yuki"
  expect tab.texts(css(".offer:has(.placed) .artist")) == ["Yuki"]
  tab.click("Undo")
  expect contents(tab, "B5") == "Lane by Ines"
  tab.click("Redo")
  expect contents(tab, "B5") == "Lane by Yuki" and tab.is_disabled("Redo")
}

test "a double click on a card is one step" {
  tab = open_tab("/")
  tab.click(cell("B5"))
  tab.double_click("Place Lane by Ines")
  tab.click("Undo")
  expect contents(tab, "B5") == "hole" and tab.is_disabled("Undo")
}

test "the turn and palette that a card shows are placed, and last through a reload" {
  tab = open_tab("/")
  tab.click(cell("B5"))
  tab.click("Next look of Lane by Priya")
  tab.click("Place Lane by Priya")
  tab.reload()
  tab.click(cell("B5"))
  expect tab.texts(css(".offer:has(.placed) .treatment")) == ["Turned halfway, summer swap"]
}

test "undo doesn't erase another tab's work" {
  (first, second) = (open_tab("/"), open_tab("/"))
  first.click(cell("B5"))
  second.click(cell("I6"))
  first.click("Place Lane by Ines")
  second.click("Place Oak by Ines")
  for tab in [first, second] {
    expect contents(tab, "B5") == "Lane by Ines" and contents(tab, "I6") == "Oak by Ines"
  }

  expect first.is_disabled("Undo")
}

test "a tab that slept through another's save doesn't erase it" {
  awake = open_tab("/", browser: "awake")
  awake.click(cell("B5"))
  awake.click("Place Lane by Ines")

  slept = open_tab("/")
  slept.store(:local, "scene", awake.stored(:local, "scene"), is_heard: false)
  slept.click("Place Stream by Ines")
  slept.reload()
  expect contents(slept, "B5") == "Lane by Ines"
}

test "a stored scene that can't be read gives way to the first starter" {
  tab = open_blank_tab()
  tab.store(:local, "scene", `{"placements": [{"column": 99}]}`)
  tab.visit("/")
  expect tab.count(css(".cell.hole")) == 11
}

test "with the browser's storage full, tiles can still be placed and undone" {
  tab = open_tab("/")
  tab.set_storage_full(true)
  tab.click("Place Stream by Ines")
  expect contents(tab, "H6") == "Stream by Ines"
  tab.click("Undo")
  expect contents(tab, "H6") == "hole"
}

test "a long run of changes is undone in order" {
  set_time_limit(120s)
  tab = open_tab("/")
  names = all_cells[..12].map(each => each.name())
  tiles = names.map(name => contents(tab, name))
  for name in names {
    tab.click(cell(name))
    tab.press("x")
  }

  for at, name in reverse names {
    expect contents(tab, name) == "hole"
    tab.click("Undo")
    expect contents(tab, name) == tiles[at]
  }

  expect tab.is_disabled("Undo")
}

test "Fill all draws on every artist, so a wide road is carried on by Bram" {
  set_time_limit(120s)
  tab = open_with(Scene())
  tab.click("Place Lane by Bram")
  tab.click("Fill all")
  expect contents(tab, "G6").ends_with("by Bram") and contents(tab, "I6").ends_with("by Bram")
}
