import test_tabs { css, open_tab }
import ../art/bitmap { color_in }
import ../helpers/page { cell, choose, contents }

with test_tabs

test "in an empty scene, every tile fits" {
  tab = open_tab("/")
  choose(tab, "Empty scene")
  expect tab.is_visible("144 holes") and tab.is_visible("What fits A1")
  expect tab.texts(css(".shelf h3")) == ["Exact fits 335", "Near fits 0"]
  expect tab.is_visible("It has no neighbors yet, so anything fits.")
}

test "a scene that has been worked on is replaced only after asking, and undo brings it back" {
  tab = open_tab("/")
  tab.click("Place Stream by Ines")
  choose(tab, "Winter pass")
  tab.click("Cancel")
  expect contents(tab, "H6") == "Stream by Ines"
  choose(tab, "Winter pass")
  tab.click("Replace")
  expect tab.is_visible("13 holes")
  tab.click("Undo")
  expect contents(tab, "H6") == "Stream by Ines"
}

test "before a scene is replaced, the page names each thing that would put it beyond undo" {
  tab = open_tab("/")
  tab.click("Place Stream by Ines")
  choose(tab, "Empty scene")
  for limit in ["200 steps", "close", "reload", "another tab"] {
    expect tab.has_text(css("dialog"), limit)
  }
}

test "a download has the tiles that were placed, without their marks" {
  tab = open_tab("/")
  tab.click(cell("B5"))
  tab.click("Place Grass by Yuki")
  choose(tab, "Download PNG at 4×")
  file = tab.downloads()[0]
  expect file.name == "scene-4x.png"
  expect color_in(file.body, 4 * 16, 4 * 71) == 0x74b84f
  expect color_in(file.body, 4 * 120, 4 * 88) is none
}

test "work from before a reload is asked about too, but an empty scene isn't" {
  set_time_limit(480s)
  tab = open_tab("/")
  tab.click("Place Stream by Ines")
  tab.reload()
  choose(tab, "Empty scene")
  expect contents(tab, "H6") == "Stream by Ines"
  tab.click("Replace")
  expect tab.is_visible("144 holes")
  choose(tab, "Winter pass")
  expect tab.is_visible("13 holes")
}

test "each download is the size that its label says" {
  tab = open_tab("/")
  for scale in [1, 4] { choose(tab, "Download PNG at {scale}×") }
  expect tab.downloads()
      .map(file => "{file.name} {file.body.be32(16) else 0}×{file.body.be32(20) else 0}")
    == ["scene-1x.png 256×144", "scene-4x.png 1024×576"]
}
