// Drawn tiles in the library: searching, deleting, storage and other tabs.
import test_tabs { BrowserTab, css, open_tab, wait }
import ./art/bitmap { Bitmap, color_in }
import ./helpers/drawing { add_dot }
import ./helpers/generated { generated, harbor }
import ./helpers/page {
  card, cards, cell, choose, contents, library_size, notices, open_listing, open_sheet,
  open_with_drawn, picture, progress,
}
import ./helpers/tuft { harbor_with_stream, harbor_with_tuft, tuft }
import ./rules/drawn { sealed }
import ./rules/samples { as_drawn, dotted, numbered }
import ./rules/saved { Saved }
import ./rules/saved_tiles { SavedTiles }
import ./rules/scene { Scene, all_cells }
import ./rules/tile { Tile }

with test_tabs

fn crosses(tab: BrowserTab) -> Int {
  tab.hover(css("h1"))
  tab.count(css(".board .dead-end"))
}

test "a drawn tile is searched like any other, and can be deleted once it's lifted out" {
  set_time_limit(240s)
  tab = open_with_drawn(harbor_with_tuft(), [tuft()])
  for target in [cell("I6"), "About this tile", "Delete"] { tab.click(target) }
  expect notices(tab) == ["Tuft can't be deleted while the scene uses it at I6."]
  tab.click("Close")
  expect library_size(tab) == 336 and tab.is_disabled("Undo")

  tab.click("Lift out")
  expect crosses(tab) == 0
  expect tab.texts(css(".exact .offer")) == ["Tuft Ines Drawn here Not turned Draw from this"]
  expect tab.texts(css(".near h3")) == ["Near fits 122"] and tab.count(css(".drawn-here")) == 1
  expect ["Ines 25", "Meadow 26"].all(facet => tab.texts(css(".choice")).has(facet))

  open_sheet(tab, "Tuft by Ines")
  tab.click("Delete")
  expect tab.count(css(".tile-sheet")) == 0 and crosses(tab) == 1
  tab.click("Undo")
  expect crosses(tab) == 0 and contents(tab, "I6") == "hole"
}

test "a Delete that's refused names each cell in reading order, and leaves the sheet open" {
  set_time_limit(480s)
  tab = open_listing("Meadow", Scene())
  add_dot(tab, "A2")
  for target in [cell("C1"), "Place Dot by Bram", "About this tile", "Delete"] { tab.click(target) }
  expect notices(tab) == ["Dot can't be deleted while the scene uses it at C1, A2."]
  expect tab.texts(css(".tile-sheet h2")) == ["Dot by Bram"]
  for target in ["Close", cell("B1")] { tab.click(target) }
  expect library_size(tab) == 336
}

test "a drawn tile comes first among equally close fits, unless it has more warnings" {
  set_time_limit(240s)
  (dot, place, warnings) =
    each<((Int, Int), Int, List<Text>)>(((8, 8), 1, []), ((15, 8), 88, ["Nothing would fit J6"]))
  tab = open_tab("/")
  add_dot(tab, "I6", dot: dot)
  tab.click("Lift out")
  exact = cards(tab, "exact")
  expect exact.size == 98 and exact[place - 1] == "Dot by Bram"
  expect tab.texts(css("{card("Dot by Bram")} .strands")) == warnings
}

test "a drawn tile outlasts its scene, comes first in the library, and lifts a warning" {
  set_time_limit(240s)
  tab = open_with_drawn(harbor_with_tuft(), [numbered(0), tuft()])
  choose(tab, "Harbor village")
  tab.click("Replace")
  tab.reload()
  kofi = card("Stream by Kofi")
  expect tab.texts(css("{kofi} .treatment")) == ["Not turned"]
  expect tab.texts(css("{kofi} .strands")) == []

  open_sheet(tab, "Tuft by Ines")
  expect cards(tab, "all")[..3] == ["Tuft by Ines", "Sample 0 by Ines", "Grass by Ines"]
  expect tab.is_visible("8 different looks")
}

test "the backward search, Fill all and a PNG all take in a drawn tile" {
  set_time_limit(480s)
  tab = open_with_drawn(harbor_with_stream(), [tuft()])
  open_sheet(tab, "Tuft by Ines")
  expect tab.texts(css(".spot")) == ["Place in I6"]
  for label in ["Close", "Fill all"] { tab.click(label) }
  expect contents(tab, "I6") == "Tuft by Ines"
  choose(tab, "Download PNG at 1×")
  expect color_in(tab.downloads()[0].body, 128, 81) == 0x9bd162
}

test "a generated tile can't be deleted" {
  tab = open_tab("/")
  for target in [cell("D1"), "About this tile"] { tab.click(target) }
  expect tab.count(css(".tile-sheet")) == 1 and not tab.is_visible("Delete")
}

test "the starters are the same, whatever has been drawn" {
  set_time_limit(480s)
  lookalike = Frozen.of(sealed(Tile { ..dotted([(8, 8)]).value, name: "Grass" }))
  tab = open_with_drawn(harbor(), [lookalike])
  for item in ["Empty scene", "Harbor village"] { choose(tab, item) }
  expect picture(tab) == Bitmap.of_scene(harbor()).png()
}

test "another tab gets a deletion and its undoing, and can't place the tile meanwhile" {
  set_time_limit(240s)
  first = open_with_drawn(harbor_with_tuft(), [tuft()])
  second = open_tab("/", browser: "drawn")
  for target in [cell("I6"), "Lift out"] { second.click(target) }
  for tab in [first, second] { open_sheet(tab, "Tuft by Ines") }
  first.click("Delete")
  expect second.count(css(".tile-sheet")) == 0 and second.is_disabled("Undo")
  expect crosses(second) == 1
  first.click("Undo")
  expect crosses(second) == 0 and second.count(css(".tile-sheet")) == 0
  expect notices(first) + notices(second) == []
}

test "a tab that slept through a deletion doesn't place the tile, or bring it back" {
  set_time_limit(120s)
  tab = open_with_drawn(harbor_with_stream(), [tuft()])
  tab.click(cell("I6"))
  tab.store(:local, "drawn", SavedTiles {}.text(), is_heard: false)
  tab.click("Place Tuft by Ines")
  expect notices(tab) == ["Another tab has changed the scene, so that wasn't done."]
  expect contents(tab, "I6") == "hole" and library_size(tab) == 335
}

test "a scene that's heard of before its drawn tile isn't taken for damaged" {
  set_time_limit(120s)
  tab = open_with_drawn(harbor_with_stream(), [])
  tab.store(:local, "drawn", SavedTiles { tiles: [tuft()] }.text(), is_heard: false)
  tab.store(:local, "scene", Saved.of(harbor_with_tuft()).text())
  expect contents(tab, "I6") == "Tuft by Ines" and notices(tab) == []
}

test "a stored tile that's damaged costs only itself and its cells, and is reported once" {
  set_time_limit(240s)
  tiles = [tuft(), numbered(0)]
  tab = open_with_drawn(harbor_with_tuft().after_putting(all_cells[0], as_drawn(tiles[1])), tiles)
  damaged = SavedTiles { tiles }.text().replace(`"Tuft"`, each(`"Tufts"`, `"Tuft`))
  is_heard = each(false, true)
  tab.store(:local, "drawn", damaged, is_heard: is_heard)
  if not is_heard { tab.reload() }
  wait(1m)
  expect notices(tab) == [
    "Left out 1 drawn tile that couldn't be used. Left out 1 entry of the saved scene. That leaves a hole at I6.",
  ]
  expect contents(tab, "A1") == "Sample 0 by Ines" and library_size(tab) == 336

  for target in [cell("A1"), "Lift out"] { tab.click(target) }
  expect notices(tab).size == 1
  tab.reload()
  expect notices(tab) == [] and library_size(tab) == 336
}

test "a stored scene that can't be read costs no drawn tile" {
  set_time_limit(120s)
  tab = open_with_drawn(harbor_with_tuft(), [tuft()])
  tab.store(:local, "scene", `{"placements":[{"colu`)
  tab.reload()
  tab.click("Place Stream by Kofi")
  tab.reload()
  expect library_size(tab) == 336 and progress(tab) == "10 holes"
}

test "a drawn tile that couldn't be saved is saved with the next change" {
  set_time_limit(120s)
  tab = open_with_drawn(harbor_with_tuft(), [tuft(), numbered(0)])
  for target in [cell("I6"), "Lift out"] { tab.click(target) }
  open_sheet(tab, "Tuft by Ines")
  tab.click("Delete")
  tab.set_storage_full(true)
  for _ in 0..2 { tab.click("Undo") }
  expect contents(tab, "I6") == "Tuft by Ines"
  tab.set_storage_full(false)
  for target in [cell("A1"), "Lift out"] { tab.click(target) }
  tab.reload()
  expect contents(tab, "I6") == "Tuft by Ines" and notices(tab) == []
}
