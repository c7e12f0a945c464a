// Helpers for the page tests.
import test_tabs { BrowserTab, css }

// The button of a cell such as "H6".
pub fn cell(name: Str) -> Text { css(".cell[aria-label^='{name}:']") }

// Each card on the shelf "exact", "near" or "all", as in "Lane by Ines".
pub fn cards(tab: BrowserTab, shelf: Str) -> List<Text> {
  (names, artists) = (tab.texts(css(".{shelf} .name")), tab.texts(css(".{shelf} .artist")))
  List.filled_by(names.size, at => "{names[at]} by {artists[at]}")
}

// What the scene says is in a cell, as in "Lane by Ines" or "hole".
pub fn contents(tab: BrowserTab, name: Str) -> Text {
  tab.name_of(cell(name)).replace("{name}: ", "")
}
