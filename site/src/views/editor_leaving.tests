// When Close and a reload ask before a drawing is lost.
import random
import test_tabs { BrowserTab, css, open_tab }
import ../helpers/drawing { discard_question, draw_at, open_corner, paint, point_at_pixel }

with test_tabs

fn asks_at_reload(tab: BrowserTab) -> Bool {
  before = tab.browser_messages().size
  tab.reload()
  tab.browser_messages()[before..] == ["Leave site?"]
}

test "a reload asks first while there's a drawing to lose, and not once it's discarded or added" {
  set_time_limit(240s)
  tab = open_tab("/")
  draw_at(tab, "I6")
  expect not asks_at_reload(tab)
  endings: List<(List<Text>, Bool)> = [
    ([], true),
    (["Close"], true),
    (["Close", "Cancel"], true),
    (["Close", "Discard"], false),
    (["Add and place"], false),
  ]
  for (labels, asks) in endings {
    draw_at(tab, "I6")
    paint(tab, [(8, 8)])
    tab.type("Name", "Dot")
    for label in labels { tab.click(label) }
    expect (labels, asks_at_reload(tab)) == (labels, asks)
  }
}

test "with every stroke undone, the editor closes unasked, and keeps only its color" {
  set_time_limit(120s)
  tab = open_tab("/")
  draw_at(tab, "I6")
  tab.click("Sand")
  paint(tab, [(8, 8)])
  for label in ["Undo stroke", "Pick a color"] { tab.click(label) }
  tab.press("escape")
  expect tab.count(css("dialog")) == 0

  tab.click("Draw a tile")
  expect tab.name_of(css(".inks [aria-pressed=true]")) == "Sand"
  expect tab.attribute("Pick a color", "aria-pressed") == "false" and tab.is_disabled("Redo stroke")
}

// A held stroke is one whose button is still down, so it can only come last.
type Move = stroke | idle_stroke | held_stroke | undo | redo | match_borders | recolor | rename

fn make_moves(tab: BrowserTab, moves: [Move]) {
  draw_at(tab, "A1")
  for at, move in moves {
    match move {
      :stroke => paint(tab, [(15, at)])
      :idle_stroke => paint(tab, [(17, 8)])
      :held_stroke => {
        point_at_pixel(tab, 8, 8)
        tab.pointer_down()
      }
      :undo => tab.press("ctrl+z")
      :redo => tab.press("ctrl+shift+z")
      :match_borders => tab.click("Match the borders")
      :recolor => tab.click("Winter")
      :rename => {
        tab.type("Name", "Dot")
        tab.focus("Close")
      }
    }
  }
}

test "a reload asks just when Close would, whatever has been done in the editor" {
  set_time_limit(480s)
  var rng = random.new(1)
  var runs: List<List<Move>> = Move.all.map(move => [move]) + [[:stroke, :undo]]
  for _ in 0..8 {
    runs.push(rng.sample(Move.all.filter(move => move != :held_stroke) + [:stroke, :undo], 4))
  }

  tab = open_corner()
  tab.click("Close")
  for moves in runs {
    make_moves(tab, moves)
    reload_asks = asks_at_reload(tab)
    if moves.has(:held_stroke) { tab.pointer_up() }
    make_moves(tab, moves)
    tab.press("escape")
    if moves.has(:held_stroke) { tab.pointer_up() }
    expect (moves, reload_asks) == (moves, tab.is_visible(discard_question))
    if reload_asks { tab.click("Discard") }
  }
}
