// Adding a tile when there's no room, or while another tab is at work.
import test_tabs { css, open_tab }
import ../helpers/drawing { add_as, draw_at, has_dots, open_corner, paint }
import ../helpers/page { cell, contents, library_size, notices, open_with_drawn, stored_text }
import ../helpers/tuft { harbor_with_stream }
import ../rules/samples { numbered_tiles }
import ../rules/saved { Saved }
import ../rules/saved_tiles { SavedTiles }
import ../rules/scene { Scene }

with test_tabs

const no_room =
  "A browser holds up to 200 drawn tiles. There's no room for another until one is deleted."

test "with 200 drawn tiles, another is refused and stays in the editor, but one of them isn't" {
  set_time_limit(480s)
  tab = open_with_drawn(harbor_with_stream(), numbered_tiles(200))
  before = (stored_text(tab), tab.stored(:local, "drawn"))
  draw_at(tab, "B5")
  tab.type("Artist", "Ines")
  paint(tab, [(8, 8)])
  add_as(tab, "Sample 7")
  expect notices(tab)
    == ["A browser holds up to 200 drawn tiles. Delete one to make room for this."]
  is_unchanged = (stored_text(tab), tab.stored(:local, "drawn")) == before
  expect is_unchanged and has_dots(tab, [(8, 8)]) and tab.value("Name") == "Sample 7"

  for label in ["Undo stroke", "Add and place"] { tab.click(label) }
  expect contents(tab, "B5") == "Sample 7 by Ines" and library_size(tab) == 535
}

test "with 200 drawn tiles, the editor says that there's no room before any stroke" {
  set_time_limit(480s)
  tab = open_with_drawn(Scene(), numbered_tiles(200))
  tab.click("Crag")
  draw_at(tab, "A1")
  expect tab.has_text(css(".editor"), no_room)
  for label in ["Close", "Reset filters", "Browse all", "About Sample 7 by Ines", "Delete"] {
    tab.click(label)
  }

  draw_at(tab, "A1")
  expect not tab.has_text(css(".editor"), no_room)
}

test "the editor shows that there's no room just when a new tile would be refused" {
  set_time_limit(960s)
  tiles = numbered_tiles(200)
  tab = open_with_drawn(harbor_with_stream(), tiles[..199])
  tab.resize(320, 640)
  tab.click(cell("I6"))

  // Another tab changes the count while the editor is open, and then this one adds the 200th.
  rounds: List<(Text, Int?, Bool)> = [
    ("Draw a tile", some(200), true),
    ("Draw a tile", some(199), false),
    ("Draw from this Grass by Ines", none, true),
  ]
  for (opener, stored_count, is_full) in rounds {
    tab.click(opener)
    if stored_count is some(count) {
      tab.store(:local, "drawn", SavedTiles { tiles: tiles[..count] }.text())
    }

    expect tab.is_visible(no_room) == is_full
    if is_full {
      box = tab.bounding_box(css(".editor p", text: no_room))
      expect box.y > 0.0 and box.y + box.height < 640.0
    }

    // On a phone, the last refusal's message is still over the button.
    tab.type("Name", "New")
    tab.press("enter")
    expect tab.count(css(".editor")) == Int(is_full)
    if is_full { tab.click("Close") }
  }
}

test "two tabs draw at once, and both tiles are kept" {
  set_time_limit(240s)
  (first, second) = (open_tab("/"), open_tab("/"))
  draw_at(first, "B5")
  draw_at(second, "I6")
  add_as(first, "One")
  add_as(second, "Two")
  for tab in [first, second] {
    expect contents(tab, "B5") == "One by Bram" and contents(tab, "I6") == "Two by Bram"
    expect library_size(tab) == 337 and notices(tab) == []
  }

  second.click("Undo")
  expect library_size(first) == 337 and contents(first, "I6") == "hole"
  expect contents(first, "B5") == "One by Bram"
  expect notices(first) == [] and first.is_disabled("Undo")
}

test "a tab that slept through another's change keeps the drawing, and adds it at the second try" {
  set_time_limit(120s)
  tab = open_corner()
  tab.store(:local, "scene", Saved.of(harbor_with_stream()).text(), is_heard: false)
  add_as(tab, "Late")
  expect notices(tab) == ["Another tab has changed the scene, so that wasn't done."]
  tab.click("Add and place")
  expect contents(tab, "A1") == "Late by Bram" and contents(tab, "H6") == "Stream by Kofi"
}
