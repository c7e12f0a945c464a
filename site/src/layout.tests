// Where things lie on the screen, which takes a real browser.
import random
import test_tabs { BrowserTab, css, open_tab, role }
import ./page { cell }
import ./rules/tile { Artist, Terrain }

with test_tabs

// A small phone, a usual one, the narrowest window that has panes, and a laptop.
const windows = [(320, 640), (390, 844), (900, 700), (1280, 800)]

fn open_at(name: Str) -> BrowserTab {
  (width, height) = each(windows)
  tab = open_tab("/")
  tab.resize(width, height)
  tab.click(cell(name))
  tab
}

// A control that moves when it's used leaves the next click to whatever has taken its place.
fn expect_steady(tab: BrowserTab, control: Str, use: fn()) {
  tab.hover(control)
  before = tab.bounding_box(control)
  use()
  expect (control, tab.bounding_box(control)) == (control, before)
}

fn click_steady(tab: BrowserTab, control: Str) {
  expect_steady(tab, control, () => tab.click(control))
}

test "a card's arrows stay put through all of its looks" {
  set_time_limit(180s)
  tab = open_at("I6")
  for label in ["Road", "River"] { tab.click(label) }
  var rng = random.new(1)
  for shelf in ["exact", "near"] {
    stepping = ".{shelf} .offer:has(.stepper)"
    (names, artists) = (tab.texts(css("{stepping} .name")), tab.texts(css("{stepping} .artist")))
    counts = tab.texts(css("{stepping} .stepper")).map(text => text.cut('/').1?.to_int() else 0)
    for _ in 0..2 {
      at = rng.below(names.size)
      for _ in 0..counts[at] {
        click_steady(tab, "Next look of {names[at]} by {artists[at]}")
      }
    }
  }
}

// Some of its wordings have as many letters as each other, but take a different number of lines.
test "a card keeps its height through many palettes and warnings" {
  set_time_limit(180s)
  tab = open_tab("/")
  tab.click(role(:button, "Scene"))
  for target in [Text("Blossom farm"), cell("K5"), "Kofi", "River"] { tab.click(target) }
  words = ".offer:has([aria-label='Place River fork by Kofi']) > .overlaid"
  height = tab.bounding_box(css(words)).height
  for _ in 0..24 {
    tab.click("Next look of River fork by Kofi")
    expect tab.bounding_box(css(words)).height == height
  }
}

test "the filters stay put as they're used" {
  set_time_limit(180s)
  tab = open_at("I6")
  for label in [Artist.yuki.label, Terrain.sea.label, "Turns", "Palette swaps"] {
    for _ in 0..2 { click_steady(tab, label) }
  }

  for most in ["0", "15"] {
    expect_steady(tab, "Most pixels off", () => tab.type("Most pixels off", most))
  }

  for label in ["Reset filters", "Browse all"] { tab.click(label) }
  for _ in 0..2 { click_steady(tab, Terrain.village.label) }
}

test "the looks on a tile's sheet stay put as they're chosen" {
  set_time_limit(180s)
  tab = open_at("I6")
  for label in ["Place Grass by Ines", "About this tile"] { tab.click(label) }
  for number in [2, 8, 9, 16, 1] { click_steady(tab, css(".looks button:nth-child({number})")) }
}
