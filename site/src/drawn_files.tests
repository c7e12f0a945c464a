// Files that carry drawn tiles.
import json
import test_tabs { css, open_tab, wait }
import ./art/bitmap { Bitmap }
import ./helpers/generated { generated }
import ./helpers/page {
  cell, choose_file, contents, download, library_size, notices, open_with_drawn, picture, progress,
  stored_text,
}
import ./helpers/tuft { harbor_with_stream, harbor_with_tuft, tuft }
import ./rules/drawn { sealed }
import ./rules/samples { dotted, numbered, numbered_tiles, scene_with }
import ./rules/saved { file_text }
import ./rules/saved_tiles { SavedTiles }
import ./rules/tile { Tile }

with test_tabs

const no_room =
  "A browser holds up to 200 drawn tiles. That file would pass that, so it wasn't opened."

test "a file carries the drawn tiles that the scene uses, and no others" {
  set_time_limit(120s)
  tab = open_with_drawn(harbor_with_tuft(), [numbered(0), tuft()])
  file = download(tab)
  expect file.contains(json.encode(tuft())) and not file.contains("Sample 0")
  for target in [cell("I6"), "Lift out"] { tab.click(target) }
  expect not download(tab).contains("drawn")
}

test "a file's tile joins one of the same name, in the same step as its scene, and only once" {
  set_time_limit(480s)
  file = download(open_with_drawn(harbor_with_tuft(), [tuft()]))
  red_tuft = Frozen.of(sealed(Tile { ..dotted([(8, 8)]).value, name: "Tuft" }))
  own = scene_with([(0, 0, red_tuft)])
  tab = open_with_drawn(own, [red_tuft], browser: "another")
  for _ in 0..2 {
    choose_file(tab, file)
    tab.click("Replace")
    expect picture(tab) == Bitmap.of_scene(harbor_with_tuft()).png() and library_size(tab) == 337
    expect tab.stored(:local, "drawn") == SavedTiles { tiles: [red_tuft, tuft()] }.text()
  }

  tab.click("Undo")
  tab.click(cell("B1"))
  expect picture(tab) == Bitmap.of_scene(own).png() and library_size(tab) == 336
  expect tab.is_disabled("Undo") and notices(tab) == []
}

test "a drawn tile that's a pixel short is left out, and the page names its hole" {
  set_time_limit(120s)
  tab = open_tab("/")
  choose_file(tab, file_text(harbor_with_tuft()).replace(`"drawing":["grass",`, `"drawing":[`))
  expect progress(tab) == "10 holes · 1 that nothing fits" and library_size(tab) == 335
  expect contents(tab, "H6") == "Stream by Kofi"
  wait(1m)
  expect notices(tab) == [
    "Left out 1 drawn tile that couldn't be used. Left out 1 entry of the file. That leaves a hole at I6.",
  ]
}

test "two drawn tiles that were renamed in a file are left out, and the rest of it opens" {
  set_time_limit(240s)
  scene = scene_with([(0, 0, numbered(0)), (1, 0, numbered(1)), (2, 0, generated("Grass", :ines))])
  tab = open_tab("/")
  choose_file(tab, file_text(scene).replace("Sample", "Renamed"))
  expect notices(tab) == [
    "Left out 2 drawn tiles that couldn't be used. Left out 2 entries of the file. That leaves holes at A1, B1.",
  ]
  expect progress(tab) == "143 holes" and tab.is_visible("What fits A1")
  tab.click(cell("B1"))
  expect library_size(tab) == 335
}

test "a file that would pass 200 drawn tiles is refused before any question, and changes nothing" {
  set_time_limit(480s)
  tab = open_with_drawn(harbor_with_stream(), numbered_tiles(200))
  before = (stored_text(tab), tab.stored(:local, "drawn"))
  choose_file(tab, file_text(harbor_with_tuft()))
  expect notices(tab) == [no_room] and tab.count(css("dialog")) == 0
  is_unchanged = (stored_text(tab), tab.stored(:local, "drawn")) == before
  expect is_unchanged and tab.is_disabled("Undo") and library_size(tab) == 535
}

test "a file that itself has over 200 drawn tiles is refused" {
  set_time_limit(120s)
  tab = open_tab("/")
  choose_file(tab, json.fill(`{"placements":[],"drawn":?}`, numbered_tiles(201)))
  expect notices(tab) == [no_room] and progress(tab) == "11 holes"
}

test "a tile that another tab draws while the question is open isn't lost" {
  set_time_limit(480s)
  tab = open_with_drawn(harbor_with_stream(), [])
  choose_file(tab, file_text(harbor_with_tuft()))
  tab.store(:local, "drawn", SavedTiles { tiles: numbered_tiles(1) }.text())
  tab.click("Replace")
  expect tab.stored(:local, "drawn") == SavedTiles { tiles: [numbered(0), tuft()] }.text()
}
