// Mirroring and flipping the scene, from its menu.
import test_tabs { BrowserTab, css, open_tab }
import ./art/bitmap { color_in }
import ./helpers/drawing { add_dot }
import ./helpers/generated { generated }
import ./helpers/page {
  card, cell, choose, choose_file, contents, download, in_cell, library_size, marks, notices,
  open_lane_scene, open_listing, open_with, picture, progress, stored_text,
}
import ./rules/look { Look }
import ./rules/palette { Palette }
import ./rules/samples { scene_with }
import ./rules/scene { Cell, Scene }
import ./rules/turn { Turn }

with test_tabs

const mirror = "Mirror the scene"
const flip = "Flip the scene"

fn grass(turn: Turn, palette: Palette) -> Look {
  Look.of(generated("Grass", :ines), turn, palette) else panic("Ines permits everything")
}

// The selected cell, as in "P1: Stream by Kofi", and what the close-up says of its tile.
fn selection(tab: BrowserTab) -> List<Text> {
  [tab.name_of(css(".cell[aria-pressed=true]"))] + tab.texts(css(".notes .muted"))
}

fn placed_card(tab: BrowserTab) -> List<Text> {
  tab.texts(css(".offer:has(.placed) :is(.placed, .name, .artist, .treatment)"))
}

fn shown_on(tab: BrowserTab, title: Str) -> List<Text> {
  tab.texts(css("{card(title)} :is(.placed, .treatment, .stepper)"))
}

test "a stream goes round the corners with the selection, and three Undos bring it back" {
  set_time_limit(240s)
  tab = open_listing("River", Scene())
  for target in [cell("A1"), "Place Stream by Kofi"] { tab.click(target) }
  for (item, name, turn) in [
    (mirror, "P1", "Mirrored"),
    (flip, "P9", "Turned halfway"),
    (mirror, "A9", "Flipped"),
  ] {
    choose(tab, item)
    expect selection(tab) == ["{name}: Stream by Kofi", "River · {turn}"]
    expect placed_card(tab) == ["Placed", "Stream", "Kofi", turn]
    expect contents(tab, "A1") == "hole" and progress(tab).starts_with("143 holes")
  }

  expect notices(tab).has("Mirrored the scene.") and notices(tab).has("Flipped the scene.")
  for _ in 0..3 { tab.click("Undo") }
  tab.click(cell("A1"))
  expect selection(tab) == ["A1: Stream by Kofi", "River · Not turned"]
}

test "a turned tile keeps its palette, and the flipped scene lasts through a reload" {
  set_time_limit(240s)
  tab = open_listing(
    "Meadow",
    Scene().after_putting(Cell { column: 2, row: 1 }, grass(:right, :winter)),
  )
  tab.click(cell("C2"))
  choose(tab, mirror)
  expect selection(tab) == ["N2: Grass by Ines", "Meadow · Mirrored, turned left, winter swap"]
  tab.click("Undo")
  choose(tab, flip)
  for _ in 0..2 {
    tab.click(cell("C8"))
    expect selection(tab) == ["C8: Grass by Ines", "Meadow · Mirrored, turned right, winter swap"]
    tab.reload()
  }
}

test "a clash goes with its tiles" {
  set_time_limit(240s)
  tab = open_listing("Meadow", scene_with([
    (7, 5, generated("Stream", :kofi)), (8, 5, generated("Grass", :ines)),
  ]))
  expect progress(tab) == "142 holes · 2 tiles clash"
    and marks(tab, in_cell(".board", 8, 5)) == [(0, 1)]
  choose(tab, mirror)
  expect contents(tab, "I6") == "Stream by Kofi" and contents(tab, "H6") == "Grass by Ines"
  expect progress(tab) == "142 holes · 2 tiles clash"
    and marks(tab, in_cell(".board", 7, 5)) == [(15, 1)]
  tab.click("Undo")
  choose(tab, flip)
  expect contents(tab, "H4") == "Stream by Kofi" and contents(tab, "I4") == "Grass by Ines"
  expect progress(tab) == "142 holes · 2 tiles clash"
    and marks(tab, in_cell(".board", 8, 3)) == [(0, 14)]
}

test "crosses go with their holes" {
  set_time_limit(240s)
  summer = Scene().after_putting(Cell { column: 1, row: 0 }, grass(:unturned, :summer))
  tab = open_listing(
    "Meadow",
    summer.after_putting(Cell { column: 0, row: 1 }, grass(:unturned, :autumn)),
  )
  for crossed in [[(0, 0), (1, 1)], [(15, 0), (14, 1)]] {
    expect tab.count(css(".board .dead-end")) == 2
    for (column, row) in crossed {
      expect tab.count(css("{in_cell(".board", column, row)} > .dead-end")) == 1
    }

    choose(tab, mirror)
  }
}

test "a drawn tile is turned, adds nothing to the library, and opens in another browser" {
  set_time_limit(480s)
  tab = open_with(Scene())
  add_dot(tab, "B5")
  drawn = tab.stored(:local, "drawn")
  for (item, name, x) in [(flip, "B5", 16 + 1), (mirror, "O5", 16 * 14 + 14)] {
    choose(tab, item)
    expect selection(tab)[0] == "{name}: Dot by Bram" and placed_card(tab).has("Dot")
    expect color_in(picture(tab), x, 16 * 4 + 15) == 0xd9443f
  }

  tab.click(cell("P5"))
  expect library_size(tab) == 336 and tab.stored(:local, "drawn") == drawn
  other = open_tab("/", browser: "another")
  choose_file(other, download(tab))
  expect picture(other) == picture(tab) and notices(other) == []
}

test "in an empty scene the selection moves, and there's nothing to undo" {
  set_time_limit(240s)
  tab = open_listing("Meadow", Scene())
  tab.click(cell("C3"))
  choose(tab, mirror)
  expect selection(tab)[0] == "N3: hole" and tab.is_disabled("Undo")
  expect notices(tab) == ["Mirrored the scene, which changed nothing."]
}

test "a scene that's its own mirror image takes no step, and keeps its Redo" {
  set_time_limit(240s)

  // Only a file that was edited by hand would call plain grass turned.
  plain = generated("Grass", :yuki)
  turned = Look.of(plain, each(Turn.unturned, Turn.left), plain.palette)
  tab = open_listing(
    "Meadow",
    scene_with([(0, 0, plain)]).after_putting(Cell { column: 15, row: 0 }, turned),
  )
  choose(tab, flip)
  tab.click("Undo")
  before = stored_text(tab)
  choose(tab, mirror)
  expect stored_text(tab) == before and tab.is_disabled("Undo") and tab.is_enabled("Redo")
}

test "a tile that looks the same mirrored is still not turned, and its card says Placed" {
  set_time_limit(240s)
  tab = open_listing("Meadow", scene_with([(0, 0, generated("Grass", :yuki))]))
  tab.click(cell("A1"))
  choose(tab, mirror)
  expect selection(tab) == ["P1: Grass by Yuki", "Meadow · Not turned"]
  expect placed_card(tab) == ["Placed", "Grass", "Yuki", "Not turned"]
}

test "a card that was stepped to another look shows the placed one, even if its cell stays" {
  set_time_limit(240s)
  tab = open_listing("River", scene_with([(1, 4, generated("Stream", :kofi))]))
  for target in [cell("B5"), "Next look of Stream by Kofi"] { tab.click(target) }
  choose(tab, flip)
  expect placed_card(tab) == ["Placed", "Stream", "Kofi", "Flipped"]
}

test "after a flip, only the card of the selected cell's tile gives up its chosen look" {
  set_time_limit(240s)
  tab = open_lane_scene()
  for title in ["Lane by Ines", "Lane by Kofi"] {
    tab.click("Next look of {title}")
    expect shown_on(tab, title) == ["Turned halfway", "2/4"]
  }

  choose(tab, flip)
  expect shown_on(tab, "Lane by Ines") == ["Placed", "Flipped", "4/4"]
  expect shown_on(tab, "Lane by Kofi") == ["Turned halfway", "2/4"]
  expect notices(tab) == ["Flipped the scene. 27 upright tiles weren't turned."]
  expect progress(tab) == "10 holes · 6 tiles clash"
}

test "an upright inn isn't flipped, so its road no longer joins, and the page says why" {
  set_time_limit(240s)
  inn = generated("Inn", :ines)
  road = Look.of(generated("Road end", :ines), :half, :summer)
  tab = open_with(scene_with([(0, 0, inn)]).after_putting(Cell { column: 0, row: 1 }, road))
  tab.click(cell("A1"))
  expect progress(tab) == "142 holes"
  choose(tab, flip)
  expect selection(tab) == ["A9: Inn by Ines", "Village · Upright"]
  expect progress(tab) == "142 holes · 2 tiles clash"
  expect notices(tab) == ["Flipped the scene. 1 upright tile wasn't turned."]
}

test "twice gives back a starter, in another tab too, and selects nothing while browsing" {
  set_time_limit(960s)
  (tab, other) = (open_tab("/"), open_tab("/"))
  for label in ["River", "Browse all"] { tab.click(label) }
  before = picture(tab)
  for item in [mirror, flip] {
    choose(tab, item)
    expect picture(tab) != before and picture(other) == picture(tab)
    choose(other, item)
    expect picture(tab) == before and tab.is_visible("The whole library")
  }
}
