import test_tabs { BrowserTab, css, open_blank_tab, open_tab }
import ../helpers/page { cell, choose, choose_file, contents, notices, open_with, stored_text }
import ../rules/scene { all_cells }

with test_tabs

test "a tile is placed, replaced, undone and redone" {
  tab = open_tab("/")
  expect tab.is_disabled("Undo")
  tab.click(cell("B5"))
  tab.click("Place Lane by Ines")
  tab.click("Place Lane by Yuki")
  expect contents(tab, "B5") == "Lane by Yuki"
  expect tab.texts(css(".offer:has(.placed) .artist")) == ["Yuki"]
  tab.click("Undo")
  expect contents(tab, "B5") == "Lane by Ines"
  tab.click("Redo")
  expect contents(tab, "B5") == "Lane by Yuki" and tab.is_disabled("Redo")
}

test "a double click on a card is one step" {
  tab = open_tab("/")
  tab.click(cell("B5"))
  tab.double_click("Place Lane by Ines")
  tab.click("Undo")
  expect contents(tab, "B5") == "hole" and tab.is_disabled("Undo")
}

test "the turn and palette that a card shows are placed, and last through a reload" {
  tab = open_tab("/")
  tab.click(cell("B5"))
  tab.click("Next look of Lane by Priya")
  tab.click("Place Lane by Priya")
  tab.reload()
  tab.click(cell("B5"))
  expect tab.texts(css(".offer:has(.placed) .treatment")) == ["Turned halfway, summer swap"]
}

test "undo doesn't erase another tab's work" {
  (first, second) = (open_tab("/"), open_tab("/"))
  first.click(cell("B5"))
  second.click(cell("I6"))
  first.click("Place Lane by Ines")
  second.click("Place Oak by Ines")
  for tab in [first, second] {
    expect contents(tab, "B5") == "Lane by Ines" and contents(tab, "I6") == "Oak by Ines"
  }

  expect first.is_disabled("Undo")
}

test "a tab that slept through another's save doesn't erase it" {
  awake = open_tab("/", browser: "awake")
  awake.click(cell("B5"))
  awake.click("Place Lane by Ines")

  slept = open_tab("/")
  slept.store(:local, "scene", awake.stored(:local, "scene"), is_heard: false)
  slept.click("Place Stream by Ines")
  slept.reload()
  expect contents(slept, "B5") == "Lane by Ines"
}

type Change =
  | place
  | place_from_sheet
  | lift_out
  | fill_all
  | mirror
  | flip
  | new_scene
  | open_file
  | open_same
  | undo
  | redo

fn make_change(tab: BrowserTab, change: Change, shown: Str) {
  match change {
    :place => tab.click("Place Grass by Yuki")
    :place_from_sheet => {
      tab.click("About this tile")
      tab.click("Place in I6")
    }
    :lift_out => tab.click("Lift out")
    :fill_all => tab.click("Fill all")
    :mirror => choose(tab, "Mirror the scene")
    :flip => choose(tab, "Flip the scene")
    :new_scene => {
      choose(tab, "Winter pass")
      tab.click("Replace")
    }
    :open_file | :open_same => {
      choose_file(tab, if change == :open_same { shown } else { `{"placements":[]}` })
      tab.click("Replace")
    }
    :undo => tab.click("Undo")
    :redo => tab.click("Redo")
  }
}

test "no change is saved over a scene that its tab hasn't shown" {
  set_time_limit(300s)
  change = each(Change.all)
  tab = open_tab("/")
  tab.click(cell("D1"))
  for label in ["Place Oak by Ines", "Place Bush by Ines", "Undo"] { tab.click(label) }

  shown = stored_text(tab)
  theirs = `{"placements":[{"column":0,"row":0,"tile_id":1,"turn":"unturned","palette":"summer"}]}`
  tab.store(:local, "scene", theirs, is_heard: false)
  make_change(tab, change, shown)
  expect tab.stored(:local, "scene") == theirs

  // The tab catches up, says why nothing was done, and works again.
  expect tab.is_visible("143 holes") and tab.is_disabled("Undo") and tab.is_disabled("Redo")
  expect tab.is_visible("Another tab has changed the scene, so that wasn't done.")
  expect not tab.has_text(css("body"), "Filled")
  if change is :mirror | :flip {
    expect notices(tab).size == 1 and tab.is_visible("What fits D1")
  }

  tab.click(cell("P9"))
  tab.click("Place Oak by Ines")
  expect tab.is_visible("142 holes")
  tab.click("Undo")
  expect tab.stored(:local, "scene") == theirs
}

test "a stored scene that can't be read gives way to the first starter" {
  tab = open_blank_tab()
  tab.store(:local, "scene", `{"placements": [{"column": 99}]}`)
  tab.visit("/")
  expect tab.count(css(".cell.hole")) == 11
  tab.click("Place Stream by Ines")
  expect contents(tab, "H6") == "Stream by Ines"
  expect tab.stored(:local, "scene.unread") == `{"placements": [{"column": 99}]}`
}

test "with the browser's storage full, tiles can still be placed and undone" {
  tab = open_tab("/")
  tab.set_storage_full(true)
  tab.click("Place Stream by Ines")
  expect contents(tab, "H6") == "Stream by Ines"
  tab.click("Undo")
  expect contents(tab, "H6") == "hole"
}

test "changes that couldn't be saved aren't taken for another tab's, and are saved with the next" {
  tab = open_tab("/")
  tab.click("Place Stream by Ines")
  tab.set_storage_full(true)
  for name in ["D1", "A1"] {
    tab.click(cell(name))
    tab.press("x")
  }

  tab.set_storage_full(false)
  tab.click("Undo")
  tab.reload()
  expect ["H6", "D1", "A1"].map(name => contents(tab, name))
    == ["Stream by Ines", "hole", "Deep woods by Yuki"]
}

test "a long run of changes is undone in order" {
  set_time_limit(120s)
  tab = open_tab("/")
  names = all_cells[..12].map(each => each.name())
  tiles = names.map(name => contents(tab, name))
  for name in names {
    tab.click(cell(name))
    tab.press("x")
  }

  for at, name in reverse names {
    expect contents(tab, name) == "hole"
    tab.click("Undo")
    expect contents(tab, name) == tiles[at]
  }

  expect tab.is_disabled("Undo")
}

test "Fill all draws on every artist, so a wide road is carried on by Bram" {
  set_time_limit(120s)
  tab = open_with(Scene())
  tab.click("Place Lane by Bram")
  tab.click("Fill all")
  expect contents(tab, "G6").ends_with("by Bram") and contents(tab, "I6").ends_with("by Bram")
}
