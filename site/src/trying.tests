// When a card's tile is tried in the scene, and when the scene shows just what's placed.
import test_tabs { BrowserTab, css, open_tab }
import ./page { cell }
import ./views/editor { paint }

with test_tabs

// What the close-up is about, if the scene shows a tile that isn't placed.
fn tried(tab: BrowserTab) -> Text? {
  if tab.count(css(".board .trial")) == 0 { none } else { tab.texts(css(".notes h2"))[0] }
}

// A real browser takes the focus away and gives it back, which `hide` and `show` leave out.
fn visit_another_tab(tab: BrowserTab) {
  card = css(".offer:focus-within")
  if tab.count(card) == 1 { tab.fire_event(card, "focusout") }
  tab.hide()
  tab.show()
  if tab.count(card) == 1 { tab.fire_event(card, "focusin") }
}

test "closing the editor doesn't try the card that it was opened from" {
  set_time_limit(240s)
  tab = open_tab("/")
  tab.click("Place Stream by Kofi")
  for ending in ["Discard", "Close", "escape"] {
    tab.click("Draw from this Stream by Ines")
    if ending == "Discard" {
      paint(tab, [(8, 8)])
      tab.click("Close")
    }

    if ending == "escape" { tab.press(ending) } else { tab.click(ending) }
    tab.hover(cell("A1"))
    expect tried(tab) is none and tab.texts(css(".notes h2")) == ["Stream by Kofi"]
    expect tab.attribute(css(".board g:has(> .dead-end)"), "transform") == "translate(128 80)"
    expect tab.is_visible("Lift out")
  }
}

test "coming back from another browser tab doesn't try a card that was placed and undone" {
  set_time_limit(120s)
  tab = open_tab("/")
  tab.click("Place Stream by Ines")
  tab.hover(css("h1"))
  tab.press("ctrl+z")
  visit_another_tab(tab)
  expect tab.is_visible("H6 is a hole") and tried(tab) is none
}

test "a card that's redrawn on another shelf has lost the keys, and isn't tried" {
  set_time_limit(120s)
  tab = open_tab("/")
  for target in ["Place Stream by Kofi", cell("I6")] { tab.click(target) }
  tab.press("t")
  expect tried(tab) == "Grass by Ines"
  tab.press("ctrl+z")
  expect tab.count(css(".offer:focus-within")) == 0 and tried(tab) is none
}
