// Drawing from a tile that's there already.
import test_tabs { BrowserTab, css, open_tab, wait }
import ../art/bitmap { Bitmap, color_in }
import ../helpers/drawing { add_as, discard_question, draw_at, drawing, findings, paint }
import ../helpers/generated { generated }
import ../helpers/page {
  card, cell, contents, library_size, marks, open_with, picture, png_of, progress,
}
import ../helpers/tuft { harbor_with_tuft, tuft }
import ../rules/samples { as_drawn }
import ../rules/saved_tiles { SavedTiles }
import ../rules/scene { Scene }

with test_tabs

test "a copy keeps its source's limits, and closing it changes nothing" {
  set_time_limit(120s)
  tab = open_tab("/")
  before = picture(tab)
  draw_at(tab, "I4")
  expect drawing(tab) == Bitmap.of_picture(as_drawn(generated("Oak", :odile)).picture).png()
  expect ["Name", "Artist", "Terrain"].map(field => tab.value(field)) == ["Oak", "odile", "forest"]
  expect marks(tab, ".canvas") == [] and tab.is_checked("Upright") and tab.is_disabled("Upright")
  for season in ["Autumn", "Winter", "Spring"] {
    expect tab.is_disabled(season) and tab.is_disabled("{season} swap")
  }

  paint(tab, [(8, 8)])
  for _ in 0..2 {
    tab.press("escape")
    expect tab.is_visible(discard_question)
    tab.press("escape")
    expect not tab.is_visible(discard_question)
  }

  // After a run of Escapes, Chromium sends each one to both dialogs, so the question comes back.
  for _ in 0..5 { tab.press("escape") }
  tab.click("Cancel")
  expect color_in(drawing(tab), 8, 8) == 0xd9443f
  for label in ["Close", "Discard"] { tab.click(label) }
  expect tab.count(css("dialog")) == 0 and tab.is_disabled("Undo")
  expect picture(tab) == before and library_size(tab) == 335

  // The next drawing starts afresh, and closes without a question.
  tab.click("Draw a tile")
  expect tab.is_disabled("Undo stroke") and color_in(drawing(tab), 8, 8) != 0xd9443f
  tab.click("Close")
  expect tab.count(css("dialog")) == 0
}

test "a near fit is mended into the tile that was missing, in one step of Undo" {
  set_time_limit(240s)
  tab = open_tab("/")
  for target in ["Place Stream by Kofi", cell("I6")] { tab.click(target) }
  expect tab.texts(css("{card("Grass by Ines")} .treatment")) == ["Not turned"]
  tab.click("Draw from this Grass by Ines")
  expect marks(tab, ".canvas") == [(0, 1)] and findings(tab) == "1 pixel off."
  tab.click("Match the borders")
  expect drawing(tab) == Bitmap.of_picture(as_drawn(tuft()).picture).png()
  expect color_in(drawing(tab), 0, 1) == 0x9bd162 and tab.is_visible("Changed 1 pixel.")

  add_as(tab, "Tuft")
  wait(1s)
  expect tab.is_focused(cell("I6")) and tab.count(css(".board .trial")) == 0
  expect progress(tab) == "9 holes" and library_size(tab) == 336
  expect tab.stored(:local, "drawn") == SavedTiles { tiles: [tuft()] }.text()
  tab.click("Undo")
  expect progress(tab) == "10 holes" and library_size(tab) == 336
  tab.click("Redo")
  tab.reload()
  expect contents(tab, "I6") == "Tuft by Ines"
  expect picture(tab) == Bitmap.of_scene(harbor_with_tuft()).png()
}

test "a copy starts from the turn and palette that its card shows" {
  set_time_limit(120s)
  tab = open_tab("/")
  for target in [cell("B5"), "Next look of Lane by Priya"] { tab.click(target) }
  shown = png_of(tab, "[aria-label='Place Lane by Priya'] .trial")
  tab.click("Draw from this Lane by Priya")
  expect drawing(tab) == shown and contents(tab, "B5") == "hole"
  expect tab.texts(css(".segmented [aria-pressed=true]")) == ["Summer"]
  expect tab.is_disabled("Winter") and tab.is_disabled("Winter swap")
  expect tab.is_enabled("Spring") and tab.is_enabled("Upright")
  expect tab.count(css(".permits :checked")) == 0
}

fn ticks(tab: BrowserTab) -> List<Text> { tab.texts(css(".permits label:has(:checked)")) }

test "retouching my own tile keeps its swaps, which I can untick" {
  set_time_limit(480s)
  tab = open_with(Scene())
  tab.click("Meadow")
  draw_at(tab, "A1")
  paint(tab, [(1, 0)])
  tab.click("Winter swap")
  add_as(tab, "Dot")
  tab.click("Draw a tile")
  expect ticks(tab) == ["Winter swap"]
  expect tab.is_disabled("Autumn swap") and tab.is_disabled("Spring swap")
  paint(tab, [(8, 8)])
  for target in ["Add and place", cell("B1")] { tab.click(target) }
  expect library_size(tab) == 337

  tab.click("Browse all")
  for at in 1..=2 {
    tab.click(css(".offer:nth-child({at}):has(.drawn-here) .pick"))
    expect tab.is_visible("16 different looks")
    tab.click("Close")
  }

  tab.click(cell("P9"))
  dot = ".offer:nth-child(1):has(.drawn-here)"
  tab.click(css("{dot} [aria-label^=Previous]"))
  tab.click(css("{dot} .draw"))
  expect tab.texts(css(".segmented [aria-pressed=true]")) == ["Winter"]
  expect ticks(tab) == ["Summer swap"]
  for label in ["Summer swap", "Add and place", "About this tile"] { tab.click(label) }
  expect tab.is_visible("8 different looks")
  for label in ["Close", "Draw from this Grass by Ines"] { tab.click(label) }
  expect ticks(tab) == []
}
