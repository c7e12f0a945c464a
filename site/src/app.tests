import test_tabs { css, open_tab, wait }
import ./helpers/page { card, cards, cell, contents, marks, progress }

with test_tabs

test "the example in README.md runs as it's shown" {
  set_time_limit(120s)
  tab = open_tab("/")
  expect progress(tab) == "11 holes"
  tab.click(cell("B5"))
  expect tab.texts(css(".exact .name")) == List.filled(5, Text("Lane"))
  expect cards(tab, "near").has("Road end by Ines")
  tab.hover("Place Road end by Ines")
  expect marks(tab, ".board").size == 4
  tab.click("Place Lane by Ines")
  expect tab.texts(css("{card("Lane by Ines")} .placed")) == ["Placed"]
  expect progress(tab) == "10 holes"
  tab.click("Fill all")
  expect progress(tab) == "Finished! Every border matches."
}

test "a gap in the road takes every lane but Bram's, which is too wide" {
  tab = open_tab("/")
  tab.click(cell("B5"))
  expect tab.is_visible("335 tiles, tried against 4 neighbors.")
  expect cards(tab, "exact")
    == ["Lane by Ines", "Lane by Kofi", "Lane by Odile", "Lane by Priya", "Lane by Yuki"]
  expect tab.texts(css(".exact h3")) == ["Exact fits 5"]
  expect tab.count(css(".exact .mark")) == 0
  expect tab.texts(css(".near .offer"))
    .any(card => card.starts_with("Lane Bram Not turned, summer swap 8 pixels off"))
}

test "a card steps round the turns that fit, and an upright tile has none" {
  tab = open_tab("/")
  tab.click(cell("H3"))
  expect tab.texts(css(".exact .offer"))[0] == "River bend Ines Turned halfway 1/2 Draw from this"
  tab.click("Previous look of River bend by Ines")
  expect tab.texts(css(".exact .offer"))[0]
    == "River bend Ines Mirrored, turned left 2/2 Draw from this"
  tab.click("Next look of River bend by Ines")
  expect tab.texts(css(".exact .offer"))[0] == "River bend Ines Turned halfway 1/2 Draw from this"

  tab.click(cell("I6"))
  expect tab.texts(css(".exact .offer")).has("Cottage Ines Upright Draw from this")
}

test "a lane that would run into the side of the river warns of that hole" {
  tab = open_tab("/")
  tab.click(cell("I6"))
  expect tab.texts(css(".exact .offer"))
    .has("Lane Ines Not turned Nothing would fit H6 1/4 Draw from this")
}

test "the whole library can be browsed" {
  tab = open_tab("/")
  tab.click("Browse all")
  expect tab.count(css(".offer")) == 335
}

test "on a phone, the scene stays in view while a tile is picked and lifted by touch" {
  tab = open_tab("/")
  tab.resize(375, 667)
  tab.tap(cell("B5"))
  tab.tap("Place Lane by Bram")
  expect contents(tab, "B5") == "Lane by Bram"
  expect tab.bounding_box(css(".board")).y > 0.0
  expect not tab.overflows_horizontally(css("html"))
  tab.tap("Lift out")
  expect contents(tab, "B5") == "hole"
}

test "a scene that's zoomed in pans to the next hole" {
  tab = open_tab("/")
  tab.click("Zoom in")
  for _ in 0..3 { tab.click("Next hole") }
  wait(1s)
  expect tab.is_visible("What fits P6")
  expect tab.bounding_box(cell("P6")).overlaps(tab.bounding_box(css(".frame")))
}

test "the arrow keys don't push a scene that's zoomed in out of its frame" {
  set_time_limit(120s)
  tab = open_tab("/")
  tab.click("Zoom in")
  tab.click(cell("H6"))
  for _ in 0..3 { tab.press("down") }
  wait(1s)
  (board, frame) = (tab.bounding_box(css(".board")), tab.bounding_box(css(".zoomable-frame")))
  expect (board.y + board.height).round() == frame.y + frame.height
}

test "random use never breaks the page" {
  set_time_limit(120s)
  open_tab("/").run_random_steps(80)
}
