// Saving a scene to a file, and opening one.
import random
import test_tabs { BrowserTab, css, open_tab, wait }
import ./art/collective
import ./helpers/page {
  cell, choose, choose_file, contents, download, in_cell, marks, notices, open_lane_scene,
  open_with, picture, progress, stored_text,
}
import ./rules/look { all_looks }
import ./rules/saved { Saved }
import ./rules/scene { Scene, all_cells }

with test_tabs

const question = "Replace your scene?"
const refusal = "That file couldn't be read as a scene, so it wasn't opened."

fn road_end_file() -> List<u8> {
  tab = open_tab("/", browser: "road end")
  tab.click(cell("B5"))
  tab.click("Place Road end by Ines")
  expect tab.texts(css(".offer:has(.placed) .treatment")) == ["Turned right"]
  download(tab)
}

// The lane scene, with the upright pine at D1 turned right.
fn turned_pine_file(tab: BrowserTab) -> Text {
  text = download(tab).utf8_lossy()
  d1 = `"column":3,"row":0,`
  (before, some(rest)) = text.cut_text(d1) else panic("D1 is a hole")
  (id, some(after)) = rest.cut_text("unturned") else panic("nothing is unturned")
  "{before}{d1}{id}right{after}"
}

test "saving to a file changes nothing" {
  tab = open_lane_scene()
  for label in ["Place Lane by Yuki", "Undo"] { tab.click(label) }
  before = (picture(tab), stored_text(tab), tab.screen())
  choose(tab, "Save to a file")
  expect tab.downloads().map(file => file.name) == ["scene.json"]
  expect (picture(tab), stored_text(tab), tab.screen()) == before and tab.is_enabled("Redo")
  tab.click("Undo")
  expect contents(tab, "B5") == "hole" and tab.is_disabled("Undo")
}

test "a file brings back a scene that was replaced, in one step, and can be opened twice" {
  set_time_limit(480s)
  tab = open_lane_scene()
  (lane_picture, file) = (picture(tab), download(tab))
  choose(tab, "Empty scene")
  tab.click("Replace")
  tab.reload()
  for _ in 0..2 {
    choose_file(tab, file)
    expect not tab.is_visible(question) and notices(tab) == []
    expect picture(tab) == lane_picture and tab.is_visible("10 holes")
    expect tab.is_visible("What fits K2")
    tab.click("Undo")
    expect tab.is_visible("144 holes") and tab.is_disabled("Undo")
  }
}

test "a file keeps its clashes, in a browser that has never seen it" {
  set_time_limit(120s)
  file = road_end_file()
  tab = open_tab("/")
  choose_file(tab, file)
  tab.hover(css("h1"))
  expect progress(tab) == "10 holes · 2 tiles clash"
  for (column, x) in [(1, 15), (2, 0)] {
    expect marks(tab, in_cell(".board", column, 4)) == [6, 7, 8, 9].map(y => (x, y))
  }
}

test "a drawn scene comes back from its file with the same look in every cell" {
  set_time_limit(480s)
  tiles = collective.draw_library()
  library = all_looks(tiles)
  percent_filled = each(0, 60, 100)
  var rng = random.new(percent_filled), scene = Scene()
  for place in all_cells {
    if rng.below(100) < percent_filled { scene.put(place, rng.choice(library)) }
  }

  file = download(open_with(scene))
  tab = open_tab("/", browser: "another")
  choose_file(tab, file)
  expect Saved.read(stored_text(tab))?.restore(tiles).scene == scene and notices(tab) == []
}

test "a file that isn't a scene is refused before any question, and Undo and Redo stay" {
  set_time_limit(120s)
  tab = open_lane_scene()
  for label in ["Place Lane by Yuki", "Undo"] { tab.click(label) }
  (before, whole) = (stored_text(tab), download(tab))
  files: List<List<u8>> = [
    download(tab, item: "Download PNG at 1×"),
    [],
    whole[..whole.size / 2],
    concat([`{}`]),
  ]
  for file in files {
    choose_file(tab, file)
    expect notices(tab) == [refusal] and not tab.is_visible(question)
    expect stored_text(tab) == before and contents(tab, "B5") == "Lane by Ines"
    tab.click("Dismiss")
    wait(1s)
  }

  expect tab.is_enabled("Redo")
  tab.click("Undo")
  expect contents(tab, "B5") == "hole" and tab.is_disabled("Undo")
}

test "a file can't turn an upright tile, and the page names the hole" {
  set_time_limit(120s)
  file = turned_pine_file(open_lane_scene())
  tab = open_tab("/", browser: "another")
  expect contents(tab, "D1") == "Pine by Ines"
  choose_file(tab, file)
  expect tab.is_visible("11 holes") and contents(tab, "D1") == "hole"
  expect contents(tab, "B5") == "Lane by Ines"
  wait(1m)
  expect notices(tab) == ["Left out 1 entry of the file. That leaves a hole at D1."]
  tab.reload()
  expect notices(tab) == [] and contents(tab, "D1") == "hole"
}

test "a file replaces work only after asking, and lasts through a reload" {
  set_time_limit(120s)
  file = road_end_file()
  tab = open_lane_scene()
  choose_file(tab, file)
  expect tab.is_visible(question) and tab.has_text(css("dialog"), "Save to a file")
  tab.click("Cancel")
  expect contents(tab, "B5") == "Lane by Ines"
  choose_file(tab, file)
  tab.click("Replace")
  expect contents(tab, "B5") == "Road end by Ines"
  tab.reload()
  expect contents(tab, "B5") == "Road end by Ines"
}

test "choosing no file, or canceling the question, changes nothing and reports nothing" {
  set_time_limit(120s)
  tab = open_lane_scene()
  for label in ["Place Lane by Yuki", "Undo"] { tab.click(label) }
  before = (stored_text(tab), tab.screen())
  choose(tab, "Open a file")
  choose_file(tab, turned_pine_file(tab))
  tab.click("Cancel")
  tab.hover(css("h1"))
  expect (stored_text(tab), tab.screen()) == before and tab.is_enabled("Redo")
}
