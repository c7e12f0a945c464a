import test_tabs { BrowserTab, css, open_tab }
import ../helpers/page { cards, cell }

with test_tabs

fn at_the_gap_in_the_road() -> BrowserTab {
  tab = open_tab("/")
  tab.click(cell("B5"))
  tab
}

test "the facets count what they would list" {
  tab = at_the_gap_in_the_road()
  tab.type("Most pixels off", "0")
  expect cards(tab, "near").is_empty()
  tab.click("Yuki")
  tab.click("Kofi")
  expect cards(tab, "exact") == ["Lane by Kofi", "Lane by Yuki"]
  expect tab.texts(css("[aria-label=Artist] .choice"))
    == ["Bram 0", "Ines 1", "Kofi 1", "Odile 1", "Priya 1", "Yuki 1"]
  expect tab.texts(css("[aria-label=Terrain] .choice:not(.barren)")) == ["Road 2"]
  tab.click("Kofi")
  expect cards(tab, "exact") == ["Lane by Yuki"]
}

test "when the filters hide every exact fit, the page says so, and they can be reset" {
  tab = at_the_gap_in_the_road()
  tab.click("Sea")
  expect tab.is_visible("There's an exact fit, but the filters hide it.")
  tab.click("Reset filters")
  expect cards(tab, "exact").size == 5 and not tab.is_checked("Sea")
}

test "when the filters hide every near fit, the page doesn't say that there are none" {
  tab = at_the_gap_in_the_road()
  expect cards(tab, "near").size == 93
  tab.click("Sea")
  expect tab.texts(css(".near > p"))
    == ["Other tiles come close enough, but the filters hide them."]
}

test "an empty shelf blames the filters just when switching them off would list more" {
  set_time_limit(120s)
  name = each("B5", "O9")
  filter = each("Sea", "Odile", "Turns", "Palette swaps")
  tab = open_tab("/")
  tab.click(cell(name))
  tab.type("Most pixels off", "0")
  (exact, listed) = (cards(tab, "exact").size, tab.count(css(".offer")))
  expect tab.is_visible("No other tile comes close enough.")

  tab.click(filter)
  hides_some = tab.count(css(".offer")) < listed
  expect tab.is_visible("No other tile comes close enough.") == not hides_some
  expect tab.is_visible("Other tiles come close enough, but the filters hide them.") == hides_some
  expect tab.is_visible("There's an exact fit, but the filters hide it.")
    == (exact > 0 and cards(tab, "exact").is_empty())
}

test "turns and palette swaps can each be switched off" {
  tab = at_the_gap_in_the_road()
  tab.click("Palette swaps")
  expect cards(tab, "exact") == ["Lane by Ines", "Lane by Kofi", "Lane by Odile"]
  tab.click(cell("H3"))
  expect cards(tab, "exact").has("River bend by Ines")
  tab.click("Turns")
  expect cards(tab, "exact").is_empty()
}

test "a warning goes by the whole library, whatever the filters hide" {
  tab = open_tab("/")
  tab.click(cell("I6"))
  tab.click("Road")
  tab.click("Ines")

  // J6 can take a pier, though that's a coast tile.
  expect tab.texts(css(".exact .offer"))
    .has("Lane Ines Not turned Nothing would fit H6 1/4 Draw from this")
}

test "the slider goes from 0 to 15, and says where it is" {
  tab = at_the_gap_in_the_road()
  expect tab.texts(css(".tolerance")) == ["Up to 8 px off"]
  for most in ["0", "15"] {
    tab.type("Most pixels off", most)
    expect tab.texts(css(".tolerance")) == ["Up to {most} px off"]
  }
}
