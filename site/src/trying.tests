// When a card's tile is tried in the scene, and when the scene shows just what's placed.
import random { Rng }
import test_tabs { BrowserTab, css, open_blank_tab, open_tab, wait }
import ./art/bitmap { Bitmap }
import ./helpers/drawing { paint }
import ./helpers/generated { generated }
import ./helpers/page { cards, cell, contents, png_of, progress }
import ./rules/look { Look }

with test_tabs

// What the close-up is about, if the scene shows a tile that isn't placed.
fn tried(tab: BrowserTab) -> Text? {
  if tab.count(css(".board .trial")) == 0 { none } else { tab.texts(css(".notes h2"))[0] }
}

// A real browser takes the focus away and gives it back, which `hide` and `show` leave out.
fn visit_another_tab(tab: BrowserTab) {
  card = css(".offer:focus-within")
  if tab.count(card) == 1 { tab.fire_event(card, "focusout") }
  tab.hide()
  tab.show()
  if tab.count(card) == 1 { tab.fire_event(card, "focusin") }
}

test "closing the editor doesn't try the card that it was opened from" {
  set_time_limit(240s)
  tab = open_tab("/")
  tab.click("Place Stream by Kofi")
  for ending in ["Discard", "Close", "escape"] {
    tab.click("Draw from this Stream by Ines")
    if ending == "Discard" {
      paint(tab, [(8, 8)])
      tab.click("Close")
    }

    if ending == "escape" { tab.press(ending) } else { tab.click(ending) }
    tab.hover(cell("A1"))
    expect tried(tab) is none and tab.texts(css(".notes h2")) == ["Stream by Kofi"]
    expect tab.attribute(css(".board g:has(> .dead-end)"), "transform") == "translate(128 80)"
    expect tab.is_visible("Lift out")
  }
}

test "coming back from another browser tab doesn't try a card that was placed and undone" {
  set_time_limit(120s)
  tab = open_tab("/")
  tab.click("Place Stream by Ines")
  tab.hover(css("h1"))
  tab.press("ctrl+z")
  visit_another_tab(tab)
  expect tab.is_visible("H6 is a hole") and tried(tab) is none
}

test "a card that's redrawn on another shelf has lost the keys, and isn't tried" {
  set_time_limit(120s)
  tab = open_tab("/")
  for target in ["Place Stream by Kofi", cell("I6")] { tab.click(target) }
  tab.press("t")
  expect tried(tab) == "Grass by Ines"
  tab.press("ctrl+z")
  expect tab.count(css(".offer:focus-within")) == 0 and tried(tab) is none
}

// The card that matches `state`, as in "Lane by Ines".
fn card_with(tab: BrowserTab, state: Str) -> Text? {
  parts = tab.texts(css(".offer{state} :is(.name, .artist)"))
  if parts.is_empty() { none } else { parts.join(" by ") }
}

type Step =
  | point
  | point_away
  | place
  | turn
  | draw
  | tab_on
  | tab_back
  | first_card
  | enter
  | help
  | undo
  | redo
  | leave

// Returns whether the keys were the last to move the focus or press a button.
fn take_step(tab: BrowserTab, step: Step, had_keys: Bool, edit rng: Rng) -> Bool {
  title = rng.choice(cards(tab, "shelf")) else panic("some are listed")
  match step {
    :point => {
      tab.hover(css("h1"))
      tab.hover("Place {title}")
      expect tried(tab) == title
    }
    :point_away => tab.hover(cell("A1"))
    :place | :turn | :draw => {
      arrow = "Next look of {title}"
      if step == :draw {
        tab.click("Draw from this {title}")
      } else {
        tab.click(if step == :turn and tab.is_visible(arrow) { arrow } else { "Place {title}" })
      }

      if step == :draw and rng.chance(0.5) { tab.click("Close") }
      if tab.count(css("dialog")) > 0 { tab.press("escape") }
      return false
    }
    :tab_on | :tab_back | :first_card => {
      // The keys may scroll a card from under a resting pointer, which then has the last word.
      is_pointer_away = card_with(tab, ":hover") is none
      tab.press(match step {
        :tab_on => "tab"
        :tab_back => "shift+tab"
        else => "t"
      })

      focused = card_with(tab, ":focus-within")
      if is_pointer_away and focused is not none { expect tried(tab) == focused }
      return true
    }
    :enter => {
      if card_with(tab, ":focus-within") is none { return had_keys }
      tab.press("enter")
      if tab.count(css("dialog")) == 0 { return true }
      if rng.chance(0.5) {
        tab.click("Close")
        return false
      }

      tab.press("escape")
    }
    :help => for key in ["?", "escape"] { tab.press(key) }
    :undo => tab.press("ctrl+z")
    :redo => tab.press("ctrl+shift+z")
    :leave => visit_another_tab(tab)
  }

  had_keys
}

// Undoing the first stream changes which cards there are for I6, and their shelves.
test "the scene shows what's placed, unless the pointer or the keys are on a card" {
  set_time_limit(480s)
  var rng = random.new(each(1, 2, 3)), has_keys = false
  tab = open_tab("/")
  for target in ["Place Stream by Kofi", cell("I6"), "Ines", "Kofi", "Meadow", "River"] {
    tab.click(target)
  }

  for _ in 0..4 {
    for step in rng.sample(Step.all[..] + [Step.point_away, :undo, :leave], Step.all.size + 3) {
      has_keys = take_step(tab, step, has_keys, edit rng)
      shown = tried(tab) else continue
      is_pointed_at = card_with(tab, ":hover") == shown
      is_keyed = has_keys and card_with(tab, ":focus-within") == shown
      expect (step, is_pointed_at or is_keyed) == (step, true)
    }
  }
}

// Goes on to "Draw from this", in the card that has the focus.
fn open_editor_by_keys(tab: BrowserTab) {
  for _ in 0..3 {
    if tab.count(css(".draw:focus")) == 0 { tab.press("tab") }
  }

  tab.press("enter")
}

test "a card that the keys are trying is tried again after a dialog, or another browser tab" {
  set_time_limit(120s)
  tab = open_tab("/")
  tab.press("t")
  first = tried(tab)
  expect first is not none
  for key in ["?", "escape"] { tab.press(key) }
  expect tried(tab) == first
  visit_another_tab(tab)
  expect tried(tab) == first

  open_editor_by_keys(tab)
  expect tab.count(css(".editor")) == 1 and tried(tab) is none
  tab.press("escape")
  expect tried(tab) == first
}

test "on a touch screen, an arrow tries its card until the next tap elsewhere" {
  set_time_limit(120s)

  // On a phone, the close-up shows just its title.
  (width, subtitles) = each<(Int, List<Text>)>((390, []), (1024, ["Road · Mirrored, turned left"]))
  tab = open_blank_tab()
  tab.add_touch_screen()
  tab.resize(width, 844)
  tab.visit("/")
  for target in [cell("I6"), "Next look of Road end by Ines"] { tab.tap(target) }
  expect tried(tab) == "Road end by Ines" and contents(tab, "I6") == "hole"
  expect tab.texts(css(".notes .muted")) == subtitles
  look = Look.of(generated("Road end", :ines), :mirrored_left, :summer) else panic("it's permitted")
  expect png_of(tab, ".board .trial") == Bitmap.of_picture(look.picture).png()
  tab.tap(css(".progress strong", text: "11 holes"))
  expect tab.is_visible("I6 is a hole") and tried(tab) is none and contents(tab, "I6") == "hole"
}

test "with no cell selected, the keys try nothing, and open the first tile's sheet" {
  set_time_limit(240s)
  tab = open_tab("/")
  tab.click("Fill all")
  tab.reload()
  expect tab.count(css(".cell[aria-pressed=true]")) == 0
  expect progress(tab) == "Finished! Every border matches."
  expect tab.is_visible("The whole library") and tab.is_visible("Pick a cell")
  tab.press("t")
  expect tried(tab) is none
  tab.press("enter")
  expect tab.texts(css(".tile-sheet h2")) == ["Grass by Ines"]
}

test "a tile that's added by the keys isn't covered by the card that it was drawn from" {
  set_time_limit(120s)
  tab = open_tab("/")
  tab.press("t")
  open_editor_by_keys(tab)
  tab.type("Name", "Copy")
  tab.press("enter")
  wait(1s)
  expect contents(tab, "H6") == "Copy by Ines" and tab.is_focused(cell("H6"))
  expect tried(tab) is none
}
