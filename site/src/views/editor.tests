import random
import test_tabs { BrowserTab, css, open_tab, wait }
import ../art/bitmap { Bitmap, color_in }
import ../helpers/drawing {
  add_as, draw_at, drawing, findings, has_dots, open_corner, paint, point_at_pixel, spot,
}
import ../helpers/generated { generated }
import ../helpers/page {
  card, cell, choose, contents, library_size, marks, notices, open_with, open_with_drawn, picture,
  png_of, progress, stored_text,
}
import ../helpers/tuft { harbor_with_stream, harbor_with_tuft, tuft }
import ../rules/look { Look }
import ../rules/samples { as_drawn, numbered_tiles, scene_with }
import ../rules/saved { Saved }
import ../rules/saved_tiles { SavedTiles }
import ../rules/scene { Scene }

with test_tabs

const question = "Discard your drawing?"

const no_room =
  "A browser holds up to 200 drawn tiles. There's no room for another until one is deleted."

test "a click or a drag is one stroke, which can be undone, and the marks follow it" {
  set_time_limit(120s)
  tab = open_corner()
  paint(tab, [(3, 3)])
  paint(tab, [(13, 2), (17, 2), (17, 9), (15, 9)])
  point_at_pixel(tab, 8, 8)
  expect has_dots(tab, [(3, 3), (13, 2), (14, 2), (15, 2), (15, 9)])
  expect marks(tab, ".canvas") == [(15, 2), (15, 9)] and findings(tab) == "2 pixels off."

  tab.click("Undo stroke")
  expect has_dots(tab, [(3, 3)]) and findings(tab) == "Exact fit."
  tab.press("ctrl+z")
  expect has_dots(tab, []) and tab.is_disabled("Undo stroke")
  tab.press("ctrl+shift+z")
  expect has_dots(tab, [(3, 3)])
}

test "a color is picked up from the drawing, and a change of palette recolors it" {
  set_time_limit(120s)
  tab = open_corner()
  expect tab.count(css(".inks button")) == 29
  tab.click("Light leaf")
  paint(tab, [(5, 5)])
  for label in ["Sand", "Pick a color"] { tab.click(label) }
  paint(tab, [(5, 5), (5, 6)])
  paint(tab, [(9, 9)])
  places = [(5, 5), (5, 6), (9, 9)]
  expect places.map(((x, y)) => color_in(drawing(tab), x, y)) == [0x52a34e, 0x74b84f, 0x52a34e]
  tab.click("Autumn")
  expect places.map(((x, y)) => color_in(drawing(tab), x, y)) == [0xe88a3a, 0xc4a94c, 0xe88a3a]
  expect tab.attribute(css(".inks [aria-pressed=true]"), "style")?.contains("232, 138, 58") == true
}

test "on a phone, a finger paints without scrolling, and the tile is added" {
  set_time_limit(120s)
  tab = open_corner()
  tab.resize(320, 640)
  before = tab.bounding_box(css(".canvas"))
  (from, to) = (spot(tab, 2, 15), spot(tab, 2, 12))
  tab.finger_down(css(".canvas"), from.0, from.1)
  tab.finger_move(css(".canvas"), to.0, to.1)
  tab.finger_up()
  expect has_dots(tab, [(2, 12), (2, 13), (2, 14), (2, 15)])
  expect tab.bounding_box(css(".canvas")) == before
  expect before.x > 0.0 and before.x + before.width < 320.0
  expect not tab.overflows_horizontally(css(".editor"))
  tab.type("Name", "Post")
  tab.tap("Add and place")
  expect contents(tab, "A1") == "Post by Bram"
}

test "a tile has the looks that its pixels and its permissions give" {
  set_time_limit(480s)
  tab = open_with(Scene())
  for (name, dot, tick, looks) in [
    ("A1", none, none, "1 look"),
    ("C1", some((0, 0)), none, "4 different looks"),
    ("E1", some((1, 0)), none, "8 different looks"),
    ("G1", some((0, 0)), some("Winter swap"), "8 different looks"),
    ("I1", some((1, 0)), some("Upright"), "1 look"),
  ] {
    draw_at(tab, name)
    expect has_dots(tab, [])
    if dot is some(pixel) { paint(tab, [pixel]) }
    if tick is some(label) { tab.click(label) }
    add_as(tab, "Dot")
    tab.click("About this tile")
    expect tab.is_visible(looks)
    tab.click("Close")
  }
}

test "a name must have 1 to 24 characters, and the details are the tile's" {
  set_time_limit(120s)
  tab = open_corner()
  for name in [Text("   "), "x".repeat(25)] {
    tab.type("Name", name)
    tab.press("enter")
    expect tab.is_disabled("Add and place")
      and tab.is_visible("Give it a name of 1 to 24 characters.")
  }

  tab.type("Artist", "Priya")
  tab.type("Terrain", "Crag")
  add_as(tab, " {"W".repeat(24)} ")
  expect contents(tab, "A1") == "{"W".repeat(24)} by Priya"
  expect tab.texts(css(".notes .muted")) == ["Crag · Not turned"]
  expect not tab.overflows_horizontally(css(".offer:has(.drawn-here)"))
}

test "between two seasons, the borders can't be matched, and the page says why" {
  set_time_limit(120s)
  grass = generated("Grass", :ines)
  autumn = Look.of(grass, :unturned, :autumn)
  tab = open_with(scene_with([(1, 0, grass)]).after_putting(Cell { column: 0, row: 1 }, autumn))
  draw_at(tab, "A1")
  expect marks(tab, ".canvas") == List.filled_by(16, x => (Int(x), 15))
  tab.click("Match the borders")
  expect has_dots(tab, []) and tab.is_disabled("Undo stroke")
  expect tab.texts(css(".outcome")) == [
    "Changed nothing. The summer palette lacks the color for 15 pixels. Two neighbors disagree at 1 corner.",
  ]

  tab.click("Autumn")
  expect marks(tab, ".canvas") == List.filled_by(16, y => (15, Int(y)))
  expect not tab.has_text(css(".editor"), "lacks")
  add_as(tab, "Between")
  expect progress(tab) == "141 holes · 1 that nothing fits · 2 tiles clash"
  expect tab.attribute(css(".board g:has(> .dead-end)"), "transform") == "translate(16 16)"
}

test "a copy keeps its source's limits, and closing it changes nothing" {
  set_time_limit(120s)
  tab = open_tab("/")
  before = picture(tab)
  draw_at(tab, "I4")
  expect drawing(tab) == Bitmap.of_picture(as_drawn(generated("Oak", :odile)).picture).png()
  expect ["Name", "Artist", "Terrain"].map(field => tab.value(field)) == ["Oak", "odile", "forest"]
  expect marks(tab, ".canvas") == [] and tab.is_checked("Upright") and tab.is_disabled("Upright")
  for season in ["Autumn", "Winter", "Spring"] {
    expect tab.is_disabled(season) and tab.is_disabled("{season} swap")
  }

  paint(tab, [(8, 8)])
  for _ in 0..2 {
    tab.press("escape")
    expect tab.is_visible(question)
    tab.press("escape")
    expect not tab.is_visible(question)
  }

  // After a run of Escapes, Chromium sends each one to both dialogs, so the question comes back.
  for _ in 0..5 { tab.press("escape") }
  tab.click("Cancel")
  expect color_in(drawing(tab), 8, 8) == 0xd9443f
  for label in ["Close", "Discard"] { tab.click(label) }
  expect tab.count(css("dialog")) == 0 and tab.is_disabled("Undo")
  expect picture(tab) == before and library_size(tab) == 335

  // The next drawing starts afresh, and closes without a question.
  tab.click("Draw a tile")
  expect tab.is_disabled("Undo stroke") and color_in(drawing(tab), 8, 8) != 0xd9443f
  tab.click("Close")
  expect tab.count(css("dialog")) == 0
}

test "a hole in Winter pass starts in winter" {
  set_time_limit(240s)
  tab = open_tab("/")
  choose(tab, "Winter pass")
  draw_at(tab, "B6")
  expect tab.texts(css(".segmented [aria-pressed=true]")) == ["Winter"]
  expect color_in(drawing(tab), 8, 8) == 0xe6eef7
}

test "the editor names a stranded hole just as the finished tile's card does" {
  set_time_limit(120s)
  tab = open_with(harbor_with_stream())
  draw_at(tab, "I6")
  tab.click("Match the borders")
  paint(tab, [(15, 4)])
  is_upright = each(false, true)
  tab.click("Upright")
  if not is_upright { tab.click("Upright") }
  said = findings(tab)
  add_as(tab, "Spot")
  warnings = tab.texts(css(".offer:has(.placed) .strands"))
  expect said == (["Exact fit"] + warnings).map(part => "{part}.").join(" ")
  expect warnings == ["Nothing would fit J6"]
}

test "with 200 drawn tiles, another is refused and stays in the editor, but one of them isn't" {
  set_time_limit(480s)
  tab = open_with_drawn(harbor_with_stream(), numbered_tiles(200))
  before = (stored_text(tab), tab.stored(:local, "drawn"))
  draw_at(tab, "B5")
  tab.type("Artist", "Ines")
  paint(tab, [(8, 8)])
  add_as(tab, "Sample 7")
  expect notices(tab)
    == ["A browser holds up to 200 drawn tiles. Delete one to make room for this."]
  is_unchanged = (stored_text(tab), tab.stored(:local, "drawn")) == before
  expect is_unchanged and has_dots(tab, [(8, 8)]) and tab.value("Name") == "Sample 7"

  for label in ["Undo stroke", "Add and place"] { tab.click(label) }
  expect contents(tab, "B5") == "Sample 7 by Ines" and library_size(tab) == 535
}

test "with 200 drawn tiles, the editor says that there's no room before any stroke" {
  set_time_limit(480s)
  tab = open_with_drawn(Scene(), numbered_tiles(200))
  tab.click("Crag")
  draw_at(tab, "A1")
  expect tab.has_text(css(".editor"), no_room)
  for label in ["Close", "Reset filters", "Browse all", "About Sample 7 by Ines", "Delete"] {
    tab.click(label)
  }

  draw_at(tab, "A1")
  expect not tab.has_text(css(".editor"), no_room)
}

test "the editor shows that there's no room just when a new tile would be refused" {
  set_time_limit(960s)
  tiles = numbered_tiles(200)
  tab = open_with_drawn(harbor_with_stream(), tiles[..199])
  tab.resize(320, 640)
  tab.click(cell("I6"))

  // Another tab changes the count while the editor is open, and then this one adds the 200th.
  rounds: List<(Text, Int?, Bool)> = [
    ("Draw a tile", some(200), true),
    ("Draw a tile", some(199), false),
    ("Draw from this Grass by Ines", none, true),
  ]
  for (opener, stored_count, is_full) in rounds {
    tab.click(opener)
    if stored_count is some(count) {
      tab.store(:local, "drawn", SavedTiles { tiles: tiles[..count] }.text())
    }

    expect tab.is_visible(no_room) == is_full
    if is_full {
      box = tab.bounding_box(css(".editor p", text: no_room))
      expect box.y > 0.0 and box.y + box.height < 640.0
    }

    // On a phone, the last refusal's message is still over the button.
    tab.type("Name", "New")
    tab.press("enter")
    expect tab.count(css(".editor")) == Int(is_full)
    if is_full { tab.click("Close") }
  }
}

test "two tabs draw at once, and both tiles are kept" {
  set_time_limit(240s)
  (first, second) = (open_tab("/"), open_tab("/"))
  draw_at(first, "B5")
  draw_at(second, "I6")
  add_as(first, "One")
  add_as(second, "Two")
  for tab in [first, second] {
    expect contents(tab, "B5") == "One by Bram" and contents(tab, "I6") == "Two by Bram"
    expect library_size(tab) == 337 and notices(tab) == []
  }

  second.click("Undo")
  expect library_size(first) == 337 and contents(first, "I6") == "hole"
  expect contents(first, "B5") == "One by Bram"
  expect notices(first) == [] and first.is_disabled("Undo")
}

test "a tab that slept through another's change keeps the drawing, and adds it at the second try" {
  set_time_limit(120s)
  tab = open_corner()
  tab.store(:local, "scene", Saved.of(harbor_with_stream()).text(), is_heard: false)
  add_as(tab, "Late")
  expect notices(tab) == ["Another tab has changed the scene, so that wasn't done."]
  tab.click("Add and place")
  expect contents(tab, "A1") == "Late by Bram" and contents(tab, "H6") == "Stream by Kofi"
}

test "a near fit is mended into the tile that was missing, in one step of Undo" {
  set_time_limit(240s)
  tab = open_tab("/")
  for target in ["Place Stream by Kofi", cell("I6")] { tab.click(target) }
  expect tab.texts(css("{card("Grass by Ines")} .treatment")) == ["Not turned"]
  tab.click("Draw from this Grass by Ines")
  expect marks(tab, ".canvas") == [(0, 1)] and findings(tab) == "1 pixel off."
  tab.click("Match the borders")
  expect drawing(tab) == Bitmap.of_picture(as_drawn(tuft()).picture).png()
  expect color_in(drawing(tab), 0, 1) == 0x9bd162 and tab.is_visible("Changed 1 pixel.")

  add_as(tab, "Tuft")
  wait(1s)
  expect tab.is_focused(cell("I6")) and tab.count(css(".board .trial")) == 0
  expect progress(tab) == "9 holes" and library_size(tab) == 336
  expect tab.stored(:local, "drawn") == SavedTiles { tiles: [tuft()] }.text()
  tab.click("Undo")
  expect progress(tab) == "10 holes" and library_size(tab) == 336
  tab.click("Redo")
  tab.reload()
  expect contents(tab, "I6") == "Tuft by Ines"
  expect picture(tab) == Bitmap.of_scene(harbor_with_tuft()).png()
}

test "a copy starts from the turn and palette that its card shows" {
  set_time_limit(120s)
  tab = open_tab("/")
  for target in [cell("B5"), "Next look of Lane by Priya"] { tab.click(target) }
  shown = png_of(tab, "[aria-label='Place Lane by Priya'] .trial")
  tab.click("Draw from this Lane by Priya")
  expect drawing(tab) == shown and contents(tab, "B5") == "hole"
  expect tab.texts(css(".segmented [aria-pressed=true]")) == ["Summer"]
  expect tab.is_disabled("Winter") and tab.is_disabled("Winter swap")
  expect tab.is_enabled("Spring") and tab.is_enabled("Upright")
  expect tab.count(css(".permits :checked")) == 0
}

fn ticks(tab: BrowserTab) -> List<Text> { tab.texts(css(".permits label:has(:checked)")) }

test "retouching my own tile keeps its swaps, which I can untick" {
  set_time_limit(480s)
  tab = open_with(Scene())
  tab.click("Meadow")
  draw_at(tab, "A1")
  paint(tab, [(1, 0)])
  tab.click("Winter swap")
  add_as(tab, "Dot")
  tab.click("Draw a tile")
  expect ticks(tab) == ["Winter swap"]
  expect tab.is_disabled("Autumn swap") and tab.is_disabled("Spring swap")
  paint(tab, [(8, 8)])
  for target in ["Add and place", cell("B1")] { tab.click(target) }
  expect library_size(tab) == 337

  tab.click("Browse all")
  for at in 1..=2 {
    tab.click(css(".offer:nth-child({at}):has(.drawn-here) .pick"))
    expect tab.is_visible("16 different looks")
    tab.click("Close")
  }

  tab.click(cell("P9"))
  dot = ".offer:nth-child(1):has(.drawn-here)"
  tab.click(css("{dot} [aria-label^=Previous]"))
  tab.click(css("{dot} .draw"))
  expect tab.texts(css(".segmented [aria-pressed=true]")) == ["Winter"]
  expect ticks(tab) == ["Summer swap"]
  for label in ["Summer swap", "Add and place", "About this tile"] { tab.click(label) }
  expect tab.is_visible("8 different looks")
  for label in ["Close", "Draw from this Grass by Ines"] { tab.click(label) }
  expect ticks(tab) == []
}

fn asks_at_reload(tab: BrowserTab) -> Bool {
  before = tab.browser_messages().size
  tab.reload()
  tab.browser_messages()[before..] == ["Leave site?"]
}

test "a reload asks first while there's a drawing to lose, and not once it's discarded or added" {
  set_time_limit(240s)
  tab = open_tab("/")
  draw_at(tab, "I6")
  expect not asks_at_reload(tab)
  endings: List<(List<Text>, Bool)> = [
    ([], true),
    (["Close"], true),
    (["Close", "Cancel"], true),
    (["Close", "Discard"], false),
    (["Add and place"], false),
  ]
  for (labels, asks) in endings {
    draw_at(tab, "I6")
    paint(tab, [(8, 8)])
    tab.type("Name", "Dot")
    for label in labels { tab.click(label) }
    expect (labels, asks_at_reload(tab)) == (labels, asks)
  }
}

// A held stroke is one whose button is still down, so it can only come last.
type Move = stroke | idle_stroke | held_stroke | undo | redo | match_borders | recolor | rename

fn make_moves(tab: BrowserTab, moves: [Move]) {
  draw_at(tab, "A1")
  for at, move in moves {
    match move {
      :stroke => paint(tab, [(15, at)])
      :idle_stroke => paint(tab, [(17, 8)])
      :held_stroke => {
        point_at_pixel(tab, 8, 8)
        tab.pointer_down()
      }
      :undo => tab.press("ctrl+z")
      :redo => tab.press("ctrl+shift+z")
      :match_borders => tab.click("Match the borders")
      :recolor => tab.click("Winter")
      :rename => {
        tab.type("Name", "Dot")
        tab.focus("Close")
      }
    }
  }
}

test "a reload asks just when Close would, whatever has been done in the editor" {
  set_time_limit(480s)
  var rng = random.new(1)
  var runs: List<List<Move>> = Move.all.map(move => [move]) + [[:stroke, :undo]]
  for _ in 0..8 {
    runs.push(rng.sample(Move.all.filter(move => move != :held_stroke) + [:stroke, :undo], 4))
  }

  tab = open_corner()
  tab.click("Close")
  for moves in runs {
    make_moves(tab, moves)
    reload_asks = asks_at_reload(tab)
    if moves.has(:held_stroke) { tab.pointer_up() }
    make_moves(tab, moves)
    tab.press("escape")
    if moves.has(:held_stroke) { tab.pointer_up() }
    expect (moves, reload_asks) == (moves, tab.is_visible(question))
    if reload_asks { tab.click("Discard") }
  }
}
