// Where things lie on the screen, which takes a real browser.
import random
import test_tabs { BoundingBox, BrowserTab, css, open_blank_tab, open_tab, wait }
import ./helpers/generated { harbor }
import ./helpers/page { card, cell, choose, open_with_drawn }
import ./helpers/tuft { i6 }
import ./rules/drawn { sealed }
import ./rules/samples { as_drawn, dotted, numbered_tiles }
import ./rules/tile { Artist, Terrain, Tile }

with test_tabs

// A small phone, a usual one, the narrowest window that has panes, and a laptop.
const windows = [(320, 640), (390, 844), (900, 700), (1280, 800)]

fn open_at(name: Str) -> BrowserTab {
  (width, height) = each(windows)
  tab = open_tab("/")
  tab.resize(width, height)
  tab.click(cell(name))
  tab
}

// A control that moves when it's used leaves the next click to whatever has taken its place.
fn expect_steady(tab: BrowserTab, control: Str, use: fn()) {
  tab.hover(control)
  before = tab.bounding_box(control)
  use()
  expect (control, tab.bounding_box(control)) == (control, before)
}

fn click_steady(tab: BrowserTab, control: Str) {
  expect_steady(tab, control, () => tab.click(control))
}

test "a card's arrows stay put through all of its looks" {
  set_time_limit(180s)
  tab = open_at("I6")
  for label in ["Road", "River"] { tab.click(label) }
  var rng = random.new(1)
  for shelf in ["exact", "near"] {
    stepping = ".{shelf} .offer:has(.stepper)"
    (names, artists) = (tab.texts(css("{stepping} .name")), tab.texts(css("{stepping} .artist")))
    counts = tab.texts(css("{stepping} .stepper")).map(text => text.cut('/').1?.to_int() else 0)
    for _ in 0..2 {
      at = rng.below(names.size)
      for _ in 0..counts[at] {
        click_steady(tab, "Next look of {names[at]} by {artists[at]}")
      }
    }
  }
}

// Some of its wordings have as many letters as each other, but take a different number of lines.
test "a card keeps its height through many palettes and warnings" {
  set_time_limit(180s)
  tab = open_tab("/")
  choose(tab, "Blossom farm")
  for target in [cell("K5"), "Kofi", "River"] { tab.click(target) }
  words = "{card("River fork by Kofi")} > .overlaid"
  height = tab.bounding_box(css(words)).height
  for _ in 0..24 {
    tab.click("Next look of River fork by Kofi")
    expect tab.bounding_box(css(words)).height == height
  }
}

test "the filters stay put as they're used" {
  set_time_limit(180s)
  tab = open_at("I6")
  for label in [Artist.yuki.label, Terrain.sea.label, "Turns", "Palette swaps"] {
    for _ in 0..2 { click_steady(tab, label) }
  }

  for most in ["0", "15"] {
    expect_steady(tab, "Most pixels off", () => tab.type("Most pixels off", most))
  }

  for label in ["Reset filters", "Browse all"] { tab.click(label) }
  for _ in 0..2 { click_steady(tab, Terrain.village.label) }
}

test "the looks on a tile's sheet stay put as they're chosen" {
  set_time_limit(180s)
  tab = open_at("I6")
  for label in ["Place Grass by Ines", "About this tile"] { tab.click(label) }
  for number in [2, 8, 9, 16, 1] { click_steady(tab, css(".looks button:nth-child({number})")) }
}

// The scene fills its frame, and the middle of the selected cell is in it.
fn expect_selection_in_view(tab: BrowserTab) {
  wait(1s)
  [frame, board, chosen] = [".zoomable-frame", ".board", ".cell[aria-pressed=true]"].map(
    part => tab.bounding_box(css(part))
  ) else panic("there are three")
  for (x, y) in [
    (frame.x + 1.0, frame.y + 1.0),
    (frame.x + frame.width - 1.0, frame.y + frame.height - 1.0),
  ] {
    expect has_point(board, x, y)
  }

  expect has_point(frame, chosen.x + chosen.width / 2.0, chosen.y + chosen.height / 2.0)
}

fn has_point(box: BoundingBox, x: F64, y: F64) -> Bool {
  box.x <= x <= box.x + box.width and box.y <= y <= box.y + box.height
}

test "wherever the keys take the selection, a zoomed scene shows it and fills its frame" {
  set_time_limit(180s)
  tab = open_tab("/")
  zooms = each(1, 2)
  for _ in 0..zooms { tab.click("Zoom in") }
  tab.focus(cell("H6"))
  var rng = random.new(zooms)
  for _ in 0..12 {
    key = rng.choice(["left", "right", "up", "down", "n"]) else panic("there are keys")
    for _ in 0..rng.between(1, 5) { tab.press(key) }
    expect_selection_in_view(tab)
  }
}

test "Tab brings back a selected cell that has been panned out of view" {
  set_time_limit(180s)
  tab = open_tab("/")
  for _ in 0..2 { tab.click("Zoom in") }
  for _ in 0..12 { tab.press_in(css(".zoomable-frame"), "left") }
  tab.press("tab")
  expect tab.is_focused(cell("H6"))
  expect_selection_in_view(tab)
  tab.click("Zoom out")
  for key in ["right", "down"] {
    for _ in 0..12 { tab.press_in(css(".zoomable-frame"), key) }
  }

  tab.press("tab")
  expect_selection_in_view(tab)
}

test "counts of three digits move no filter, and the longest name overflows nothing" {
  set_time_limit(240s)
  long = Frozen.of(sealed(Tile { ..dotted([]).value, name: "W".repeat(24) }))
  tiles = numbered_tiles(100) + [long]
  tab = open_with_drawn(harbor().after_putting(i6, as_drawn(long)), tiles)
  (width, height) = each(windows)
  tab.resize(width, height)
  tab.click(cell("I6"))
  for label in [Artist.yuki.label, Terrain.sea.label] {
    for _ in 0..2 { click_steady(tab, label) }
  }

  for part in [".notes", ".offer:has(.placed)"] { expect not tab.overflows_horizontally(css(part)) }
  tab.click("About this tile")
  expect not tab.overflows_horizontally(css(".tile-sheet"))
}

// A focus ring reaches this far past its button.
const ring = 4.0

test "the editor doesn't scroll sideways, and has room for its heading and its Close button's ring" {
  set_time_limit(240s)
  (width, height) = each(windows)
  tab = open_blank_tab()

  // Buttons are larger on a touch screen.
  if each(false, true) { tab.add_touch_screen() }
  tab.resize(width, height)
  tab.visit("/")
  for target in ["Place Stream by Kofi", cell("I6"), "Draw a tile"] { tab.click(target) }
  wait(1s)
  for part in [".editor", ".editor header", "html"] {
    expect (part, tab.overflows_horizontally(css(part))) == (part, false)
  }

  [editor, heading, close, below] = ["", "h2", "header button", ".halves"].map(
    part => tab.bounding_box(css(".editor {part}"))
  ) else panic("there are four")
  expect heading.y - editor.y >= 16.0
  expect close.y - ring > editor.y + 1.0 and close.y + close.height + ring <= below.y

  // A scrollbar may take some of the editor's right side, so its padding is measured on the left.
  padding = below.x - (editor.x + 1.0)
  expect close.x + close.width + ring <= below.x + below.width + padding
}
