// What Undo and Redo do to the drawn tiles.
import test_tabs { BrowserTab, open_tab }
import ./helpers/drawing { add_dot, draw_at }
import ./helpers/page {
  cards, cell, choose_file, contents, library_size, notices, open_listing, open_sheet,
  open_with_drawn, progress, stored_text,
}
import ./rules/samples { numbered, numbered_tiles, scene_with }
import ./rules/saved { file_text }
import ./rules/saved_tiles { SavedTiles }
import ./rules/scene { Scene }

with test_tabs

// The names of the stored drawn tiles, from the oldest.
fn kept(tab: BrowserTab) -> List<Text> {
  saved = SavedTiles.read(tab.stored(:local, "drawn") else "") else panic("no text is refused")
  saved.tiles.map(tile => tile.name)
}

test "a tile that I added outlasts Undo, a later edit and a reload, until I delete it" {
  set_time_limit(480s)
  tab = open_tab("/")
  tab.click("Place Stream by Ines")
  add_dot(tab, "I6", dot: (8, 8))
  expect progress(tab) == "9 holes" and library_size(tab) == 336
  for _ in 0..2 { tab.click("Undo") }
  expect progress(tab) == "11 holes" and library_size(tab) == 336
  for _ in 0..2 { tab.click("Redo") }
  expect contents(tab, "I6") == "Dot by Bram" and library_size(tab) == 336

  for label in ["Undo", "Place Oak by Ines"] { tab.click(label) }
  tab.reload()
  tab.click("Browse all")
  expect cards(tab, "all")[0] == "Dot by Bram"
  for target in ["About Dot by Bram", "Delete", cell("I6")] { tab.click(target) }
  expect library_size(tab) == 335
}

test "a deleted tile comes back at Undo, goes at Redo, and outlasts the Undo of its placing" {
  set_time_limit(480s)
  tab = open_tab("/")
  add_dot(tab, "I6")
  tab.click("Lift out")
  open_sheet(tab, "Dot by Bram")
  for target in ["Delete", cell("I6")] { tab.click(target) }
  expect library_size(tab) == 335
  tab.click("Undo")
  expect library_size(tab) == 336
  tab.click("Redo")
  expect library_size(tab) == 335
  for _ in 0..3 { tab.click("Undo") }
  expect contents(tab, "I6") == "hole" and progress(tab) == "11 holes" and library_size(tab) == 336
}

test "undoing a file takes out its tile, and leaves the one that I added after it" {
  set_time_limit(480s)
  tab = open_listing("Crag", Scene())
  choose_file(tab, file_text(scene_with([(2, 0, numbered(0))])))
  add_dot(tab, "A1")
  tab.click(cell("B1"))
  expect library_size(tab) == 337
  for _ in 0..2 { tab.click("Undo") }
  expect progress(tab) == "144 holes" and kept(tab) == ["Dot"]
  for _ in 0..2 { tab.click("Redo") }
  expect contents(tab, "A1") == "Dot by Bram" and contents(tab, "C1") == "Sample 0 by Ines"
  expect library_size(tab) == 337 and notices(tab) == []
}

test "a file's tile that I add again in the editor is mine, even if that changes nothing" {
  set_time_limit(480s)
  tab = open_listing("Crag", Scene())
  choose_file(tab, file_text(scene_with([(2, 0, numbered(0))])))
  draw_at(tab, "C1")
  for label in ["Add and place", "Undo"] { tab.click(label) }
  expect progress(tab) == "144 holes" and kept(tab) == ["Sample 0"]
}

test "an Undo that would pass 200 drawn tiles is refused, and changes nothing" {
  set_time_limit(960s)
  tab = open_with_drawn(Scene(), numbered_tiles(200))
  for label in ["Browse all", "About Sample 7 by Ines", "Delete", "Crag"] { tab.click(label) }
  add_dot(tab, "A1")
  tab.click("Undo")
  expect contents(tab, "A1") == "hole" and kept(tab).size == 200 and kept(tab).last() == "Dot"

  before = (stored_text(tab), kept(tab))
  tab.click("Undo")
  expect notices(tab)
    == ["A browser holds up to 200 drawn tiles. Undo would pass that, so nothing was undone."]
  expect (stored_text(tab), kept(tab)) == before and tab.is_enabled("Undo")
  for target in ["Redo", cell("B1")] { tab.click(target) }
  expect contents(tab, "A1") == "Dot by Bram" and library_size(tab) == 535
  expect tab.is_disabled("Redo")
}
