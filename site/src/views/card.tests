import test_tabs { BrowserTab, css, open_tab, wait }
import ../art/bitmap { color_in }
import ../helpers/page { card, cards, cell, choose, choose_file, contents, png_of, stored_text }

with test_tabs

const road_end = card("Road end by Ines")
const summer_dirt = 0xcfa56b

test "a card's picture and warning follow its arrows, and start over at the next selection" {
  tab = open_tab("/")
  tab.click(cell("I6"))
  expect color_in(png_of(tab, "{road_end} .trial"), 15, 7) == summer_dirt

  // Now the road heads west, into the side of the river.
  tab.click("Previous look of Road end by Ines")
  expect color_in(png_of(tab, "{road_end} .trial"), 0, 7) == summer_dirt
  expect tab.texts(css("{road_end} .strands")) == ["Nothing would fit H6"]

  tab.click(cell("B5"))
  tab.click(cell("I6"))
  expect tab.texts(css(road_end)) == ["Road end Ines Turned left 1/4 Draw from this"]
}

test "clicking on and on at an arrow steps the card, and places nothing" {
  set_time_limit(120s)
  tab = open_tab("/")
  tab.click(cell("I6"))
  tab.point_at("Next look of Road end by Ines", 12.0, 12.0)
  for _ in 0..3 {
    tab.pointer_down()
    tab.pointer_up()
    wait(1s)
  }

  expect contents(tab, "I6") == "hole"
  expect tab.texts(css("{road_end} .stepper")) == ["4/4"]
}

test "a card and the close-up are centered on the selected cell" {
  tab = open_tab("/")
  tab.click(cell("B5"))
  expect tab.attribute(css("{road_end} .in-place"), "viewBox") == "14 62 20 20"
  expect tab.attribute(css(".loupe .in-place"), "viewBox") == "10 58 28 28"
}

test "only the look that's in the cell says that it's placed" {
  tab = open_tab("/")
  tab.click(cell("I6"))
  tab.click("Place Road end by Ines")
  expect tab.texts(css(road_end)) == ["Placed Road end Ines Turned left 1/4 Draw from this"]
  tab.click("Next look of Road end by Ines")
  expect tab.count(css(".placed")) == 0
}

test "a card that was stepped and placed stays on that look when its neighbors are filled" {
  set_time_limit(120s)
  tab = open_tab("/")
  tab.click(cell("I6"))
  tab.click("Next look of Source by Ines")
  tab.click("Place Source by Ines")
  placed = tab.texts(css(".offer:has(.placed) .treatment"))
  tab.click("Fill all")
  expect placed.size == 1 and tab.texts(css(".offer:has(.placed) .treatment")) == placed
}

// Taking a neighbor away adds ways and reorders them, but every exact one still fits.
test "whichever look a card is stepped to, it keeps while that look is listed" {
  set_time_limit(120s)
  steps = each(1, 2, 3)
  tab = open_tab("/")
  tab.click("Place Stream by Ines")
  for target in [cell("I6"), "Ines", "Priya", "Road", "River"] { tab.click(target) }
  titles = cards(tab, "exact")
  for title in titles {
    for _ in 0..steps { tab.click("Next look of {title}") }
  }

  chosen = treatments(tab, titles)
  for label in ["Undo", "Redo"] {
    tab.click(label)
    expect treatments(tab, titles) == chosen and chosen.size >= 4
  }
}

fn treatments(tab: BrowserTab, titles: [Text]) -> List<Text> {
  titles.flat_map(title => tab.texts(css("{card(title)} .treatment")))
}

test "an arrow that's pressed by key previews its card, wherever the pointer has gone" {
  tab = open_tab("/")
  tab.click(cell("I6"))
  tab.click("Next look of Road end by Ines")
  tab.hover(css("h1"))
  expect tab.texts(css(".notes h2")) == ["I6 is a hole"]
  tab.press("enter")
  expect tab.texts(css(".notes h2")) == ["Road end by Ines"]
}

test "in the whole library, a card shows the look that it's turned to, and opens its sheet there" {
  set_time_limit(120s)
  tab = open_tab("/")
  tab.click("Browse all")
  picture = css("[aria-label='About Road end by Ines'] img")
  unturned = tab.attribute(picture, "src")
  tab.click("Next look of Road end by Ines")
  turned = tab.attribute(picture, "src")
  expect turned != unturned

  tab.click("About Road end by Ines")
  expect tab.texts(css(".about .muted")) == ["Road · Turned right"]
  expect tab.attribute(css(".portrait img"), "src") == turned
}

test "a card keeps its look through the filters, and another click on its cell" {
  set_time_limit(120s)
  tab = open_tab("/")
  for target in [cell("I6"), "Next look of Road end by Ines"] { tab.click(target) }
  chosen: List<Text> = ["Road end Ines Mirrored, turned left 2/4 Draw from this"]
  tab.type("Most pixels off", "9")
  expect tab.texts(css(road_end)) == chosen
  for target in ["Palette swaps", "Reset filters", cell("I6")] {
    tab.click(target)
    expect tab.texts(css(road_end)) == chosen
  }

  tab.click("Place Road end by Ines")
  expect tab.texts(css(".notes .muted")) == ["Road · Mirrored, turned left"]
}

test "a tile that's placed in a swap with the same pixels says Placed, and keeps its palette" {
  set_time_limit(240s)
  tab = open_tab("/")
  choose_file(
    tab,
    `{"placements":[{"column":0,"row":0,"tile_id":44,"turn":"unturned","palette":"autumn"}]}`,
  )
  for target in ["Sea", cell("A1")] { tab.click(target) }
  placed = css(".offer:has(.placed) :is(.name, .artist)")
  expect tab.texts(placed) == ["Reef", "Kofi"]
  expect tab.texts(css(".notes .muted")) == ["Sea · Not turned, autumn swap"]

  before = stored_text(tab)
  tab.hover("Place Reef by Kofi")
  expect tab.texts(css(".notes .muted")) == ["Sea · Not turned, autumn swap"]
  expect tab.is_visible("Lift out")
  for label in ["Place Reef by Kofi", "About this tile"] { tab.click(label) }
  expect stored_text(tab) == before
  expect tab.name_of(css(".looks [aria-pressed=true]")) == "Not turned"
  tab.click("Close")

  choose(tab, "Mirror the scene")
  expect tab.texts(placed) == ["Reef", "Kofi"] and stored_text(tab).contains("autumn")
}
