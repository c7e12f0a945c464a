// What the page makes of a stored scene that has been damaged.
import test_tabs { BrowserTab, wait }
import ./page { contents, notices, open_lane_scene, stored_text }

with test_tabs

const unreadable = "Couldn't read the saved scene, so Harbor village was opened instead."

fn reload_damaged(damage: fn(Str) -> Text) -> BrowserTab {
  tab = open_lane_scene()
  tab.store(:local, "scene", damage(stored_text(tab)), is_heard: false)
  tab.reload()
  tab
}

// A1's entry comes first.
fn with_a1(text: Str, field: Str, value: Int) -> Text {
  (before, some(rest)) = text.cut_text("\"{field}\":") else panic("there's no such field")
  (_, some(after)) = rest.cut(',') else panic("it's the last field")
  "{before}\"{field}\":{value},{after}"
}

fn expect_lasting_notice(tab: BrowserTab, notice: Str) {
  wait(1m)
  expect notices(tab) == [notice]
  tab.click("Dismiss")
  wait(1s)
  expect notices(tab) == []
}

test "an unknown tile is left out, and the page names its hole" {
  tab = reload_damaged(text => with_a1(text, "tile_id", 9999))
  expect tab.is_visible("11 holes") and contents(tab, "A1") == "hole"
  expect contents(tab, "B5") == "Lane by Ines"
  expect_lasting_notice(tab, "Left out 1 entry of the saved scene. That leaves a hole at A1.")
}

test "a cell outside the scene costs only its own entry" {
  tab = reload_damaged(text => with_a1(text, "column", 16))
  expect tab.is_visible("11 holes") and contents(tab, "A1") == "hole"
  expect contents(tab, "B5") == "Lane by Ines"
  expect_lasting_notice(tab, "Left out 1 entry of the saved scene.")
}

test "a scene that's cut short gives way to the first starter, and the page says so" {
  tab = reload_damaged(text => text.first_bytes(500))
  expect tab.is_visible("11 holes") and contents(tab, "B5") == "hole"
  expect_lasting_notice(tab, unreadable)

  cut_short = stored_text(tab)
  tab.click("Place Stream by Ines")
  expect tab.stored(:local, "scene.unread") == cut_short and notices(tab) == []
}
