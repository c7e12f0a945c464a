// What the page makes of a stored or opened scene that has been damaged.
import json { Json }
import random { Rng }
import test_tabs { BrowserTab, open_tab, wait }
import ./art/bitmap { Bitmap }
import ./art/collective
import ./helpers/page {
  choose_file, contents, notices, open_lane_scene, open_with_text, picture, stored_text,
}
import ./rules/look { Look }
import ./rules/palette { Palette }
import ./rules/scene { Cell, Scene, all_cells }
import ./rules/tile { Tile }
import ./rules/turn { Turn }

with test_tabs

const unreadable = "Couldn't read the saved scene, so Harbor village was opened instead."

fn reload_damaged(damage: fn(Str) -> Text) -> BrowserTab {
  tab = open_lane_scene()
  tab.store(:local, "scene", damage(stored_text(tab)), is_heard: false)
  tab.reload()
  tab
}

// A1's entry comes first.
fn with_a1(text: Str, field: Str, value: Int) -> Text {
  (before, some(rest)) = text.cut_text("\"{field}\":") else panic("there's no such field")
  (_, some(after)) = rest.cut(',') else panic("it's the last field")
  "{before}\"{field}\":{value},{after}"
}

fn expect_lasting_notice(tab: BrowserTab, notice: Str) {
  wait(1m)
  expect notices(tab) == [notice]
  tab.click("Dismiss")
  wait(1s)
  expect notices(tab) == []
}

test "an unknown tile is left out, and the page names its hole" {
  tab = reload_damaged(text => with_a1(text, "tile_id", 9999))
  expect tab.is_visible("11 holes") and contents(tab, "A1") == "hole"
  expect contents(tab, "B5") == "Lane by Ines"
  expect_lasting_notice(tab, "Left out 1 entry of the saved scene. That leaves a hole at A1.")
}

test "a cell outside the scene costs only its own entry" {
  tab = reload_damaged(text => with_a1(text, "column", 16))
  expect tab.is_visible("11 holes") and contents(tab, "A1") == "hole"
  expect contents(tab, "B5") == "Lane by Ines"
  expect_lasting_notice(tab, "Left out 1 entry of the saved scene.")
}

test "a scene that's cut short gives way to the first starter, and the page says so" {
  tab = reload_damaged(text => text.first_bytes(500))
  expect tab.is_visible("11 holes") and contents(tab, "B5") == "hole"
  expect_lasting_notice(tab, unreadable)

  cut_short = stored_text(tab)
  tab.click("Place Stream by Ines")
  expect tab.stored(:local, "scene.unread") == cut_short and notices(tab) == []
}

test "an edit that's undone doesn't bring the damage or its notice back" {
  tab = reload_damaged(text => with_a1(text, "tile_id", 9999))
  for label in ["Dismiss", "Place Stream by Ines", "Undo"] { tab.click(label) }
  wait(1s)
  expect notices(tab) == []
  tab.reload()
  expect notices(tab) == [] and tab.is_visible("11 holes") and contents(tab, "B5") == "Lane by Ines"
}

test "with the browser's storage full, damage is still reported just once, and edits go on" {
  set_time_limit(120s)
  is_cut = each(false, true)
  tab = reload_damaged(text => if is_cut {
    Text(text.first_bytes(500))
  } else {
    with_a1(text, "row", 9)
  })

  tab.set_storage_full(true)
  tab.click("Place Stream by Ines")
  tab.click("Place Stream by Kofi")
  expect contents(tab, "H6") == "Stream by Kofi"
  for _ in 0..2 { tab.click("Undo") }
  expect contents(tab, "H6") == "hole"
  expect notices(tab).count(notice => notice.contains("the saved scene")) == 1
}

data Entry is Json { column: Int, row: Int, tile_id: Int, turn: Text, palette: Text }

fn one_of<T: Copy + Owned>(choices: [T], edit rng: Rng) -> T { choices[rng.below(choices.size)] }

// Any field may be wrong. There are few cells, so that entries often share one.
fn draw_entry(tiles: [Frozen<Tile>], edit rng: Rng) -> Entry {
  tile = one_of(tiles, edit rng)
  var entry = Entry {
    column: one_of([0, 1, 2, 14, 15], edit rng),
    row: one_of([0, 1, 8], edit rng),
    tile_id: tile.id.text().to_int() else panic("a generated tile has a number"),
    turn: "unturned",
    palette: tile.palette.name,
  }

  for _ in 0..rng.below(4) {
    match rng.below(9) {
      0 => entry.column = one_of([-1, 16, Int.max_value()], edit rng)
      1 => entry.row = one_of([-1, 9, Int.min_value()], edit rng)
      2 => entry.tile_id = one_of([-1, 9999], edit rng)
      3 => entry.turn = "sideways"
      4 => entry.palette = "monsoon"
      5..=6 => entry.turn = one_of(Turn.all, edit rng).name
      else => entry.palette = one_of(Palette.all, edit rng).name
    }
  }

  entry
}

fn Entry.is_for(self, cell: Cell) -> Bool { @column == cell.column and @row == cell.row }

fn Entry.look(self, tiles: [Frozen<Tile>]) -> Look? {
  tile = try tiles.first_where(each => each.id == :generated(@tile_id))
  Look.of(tile, try Turn.from_name(@turn), try Palette.from_name(@palette))
}

// The ways that a tab can come by a scene that it didn't write.
type Arrival = on_opening | from_another_tab | while_asleep | in_a_file

fn receive(text: Str, arrival: Arrival) -> BrowserTab {
  if arrival == :on_opening { return open_with_text(text) }
  tab = open_tab("/")
  if arrival == :in_a_file {
    choose_file(tab, text)
  } else {
    tab.store(:local, "scene", text, is_heard: arrival == :from_another_tab)
  }

  if arrival == :while_asleep { tab.click("Place Stream by Ines") }
  tab
}

test "each cell gets its last usable entry, and the page owns up to all the others" {
  set_time_limit(120s)
  tiles = collective.draw_library()
  arrival = each(Arrival.all)
  var rng = random.new(each(0..3) * Arrival.all.size + Int(arrival))
  entries = List.filled_by(30, _ => draw_entry(tiles, edit rng))

  var scene = Scene(), left_out = 0, holes = List<Text>()
  for cell in all_cells {
    wanted = entries.filter(entry => entry.is_for(cell))
    scene.put(cell, wanted.filter_map(entry => entry.look(tiles)).last())
    left_out += if scene.is_hole(cell) { wanted.size } else { wanted.size - 1 }
    if scene.is_hole(cell) and not wanted.is_empty() { holes.push(cell.name()) }
  }

  left_out += entries.count(entry => not all_cells.any(cell => entry.is_for(cell)))

  tab = receive(json.fill(`{"placements": ?}`, entries), arrival)
  expect tab.is_visible("{scene.holes().size} holes")
  expect picture(tab) == Bitmap.of_scene(scene).png()
  wait(1m)
  expect notices(tab).size == 1
  notice = notices(tab)[0]
  expect notice.starts_with("Left out {left_out} entries of ")
  expect all_cells.map(cell => cell.name()).filter(name => notice.contains(name)) == holes
}

test "however stored text that isn't a scene arrives, the page says so and keeps it aside" {
  set_time_limit(120s)
  text = each("", "[]", `{"placements":[{"colu`, `{"tiles":[]}`, `{"placements":[1,2]}`)
  tab = receive(text, each(Arrival.all.filter(arrival => arrival != :in_a_file)))
  wait(1m)
  expect notices(tab) == [unreadable]
  tab.click("Place Stream by Ines")
  expect contents(tab, "H6") == "Stream by Ines" and tab.stored(:local, "scene.unread") == text
}

test "opening the scene that's showing saves it over damage that cost no cell" {
  set_time_limit(120s)
  sound = stored_text(open_lane_scene())
  tab = open_with_text(sound.replace("}]}", "},null]}"))
  choose_file(tab, sound)
  tab.click("Replace")
  tab.reload()
  expect notices(tab) == []
}
