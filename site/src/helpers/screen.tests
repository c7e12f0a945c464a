// Reads back all that the page draws. What it should draw comes from the proved rules, and the
// words and coordinates are written out again here, so that nothing is shared with the views.
import codec
import test_tabs { BrowserTab, css }
import ../art/bitmap { Bitmap }
import ../rules/look { Look }
import ../rules/offers { FacetCounts, Filters }
import ../rules/picture { Pixel, Side }
import ../rules/scene { Cell, Scene, all_cells }
import ../rules/search { Candidate }
import ../rules/survey
import ../rules/tile { Artist, Terrain }
import ./page { in_cell, png_of }

pub fn title_of(look: Look) -> Text { "{look.tile.name} by {look.tile.artist.label}" }

pub fn name_of(cell: Cell) -> Text { "{Char("ABCDEFGHIJKLMNOP"[cell.column])}{cell.row + 1}" }

// Each of `wanted` is on the page, and nothing else matches `kind`.
fn expect_only(tab: BrowserTab, kind: Str, wanted: [Text]) {
  // Asking for them one at a time is slow, so that's only done to say which are missing.
  if not wanted.is_empty() and tab.count(css(wanted.join(", "))) != wanted.size {
    expect wanted.filter(selector => tab.count(css(selector)) != 1) == []
  }

  expect "{tab.count(css(kind))} of {kind}" == "{wanted.size} of {kind}"
}

fn marks_in(part: Str, cell: Cell, pixels: [Pixel]) -> List<Text> {
  place = in_cell(part, cell.column, cell.row)
  pixels.map(pixel => "{place} > .mark[x='{pixel.x}'][y='{pixel.y}']")
}

fn marks_of_seams(scene: Scene) -> List<Text> {
  all_cells.flat_map(cell => marks_in(".board", cell, survey.clashes_at(scene, cell)))
}

fn expect_crosses(tab: BrowserTab, part: Str, holes: [Cell]) {
  crosses = holes.map(hole => "{in_cell(part, hole.column, hole.row)} > .dead-end")
  expect_only(tab, "{part} .dead-end", crosses)
}

// The scene and the line under it, while no card is pointed at.
pub fn expect_scene(tab: BrowserTab, library: [Look], scene: Scene) {
  is_drawn = png_of(tab, "#scene-image") == Bitmap.of_scene(scene).png()
  expect is_drawn
  expect_only(tab, ".cell", all_cells.map(cell => {
    place = ":nth-child({16 * cell.row + cell.column + 1})"
    match scene.at(cell) {
      some(look) => ".cell{place}:not(.hole)[aria-label='{name_of(cell)}: {title_of(look)}']"
      none => ".cell{place}.hole[aria-label='{name_of(cell)}: hole']"
    }
  }))

  dead_holes = survey.dead_holes(library, scene)
  expect_only(tab, ".board .mark", marks_of_seams(scene))
  expect_crosses(tab, ".board", dead_holes)
  expect tab.count(css(".board .trial")) == 0

  (holes, misfits) = (scene.holes().size, survey.misfits(scene).size)
  var status: List<Text> = [holes.with_noun("hole", "holes")]
  if dead_holes.size > 0 { status.push("{dead_holes.size} that nothing fits") }
  if misfits > 0 { status.push("{misfits} tiles clash") }
  if holes == 0 and misfits == 0 { status = ["Finished! Every border matches."] }
  expect tab.texts(css(".progress p")) == [status.join(" · ")]
  expect tab.is_disabled("Fill all") == (holes == 0)
    and tab.is_disabled("Next hole") == (holes == 0)
}

pub fn treatment_of(look: Look) -> Text {
  swap = if look.palette == look.tile.palette { "" } else { ", {look.palette.name} swap" }
  if look.tile.is_upright { "Upright{swap}" } else { "{look.turn.label}{swap}" }
}

fn stranded_by(way: Candidate, cell: Cell) -> List<Cell> {
  way.dead_ends.map(side => cell.beside(side) else panic("a warning is about a cell"))
}

pub fn names_stranded_by(way: Candidate, cell: Cell) -> Text {
  stranded_by(way, cell).map(name_of).join(" or ")
}

// One part of the page shows `way` in `cell`, with just its own marks and crosses.
pub fn expect_trial(tab: BrowserTab, part: Str, way: Candidate, cell: Cell) {
  expect_picture(tab, part, way.look, cell)
  expect_only(tab, "{part} .mark", marks_in(part, cell, way.clashes))
  expect_crosses(tab, part, stranded_by(way, cell))
}

fn expect_picture(tab: BrowserTab, part: Str, look: Look, cell: Cell) {
  shown = png_of(tab, "{in_cell(part, cell.column, cell.row)} > .trial")
  is_drawn = shown == Bitmap.of_picture(look.picture).png()
  expect is_drawn
}

// The crosses are those that the scene would have once `way` was placed.
pub fn expect_preview(tab: BrowserTab, library: [Look], scene: Scene, way: Candidate, cell: Cell) {
  expect_picture(tab, ".board", way.look, cell)
  elsewhere = marks_of_seams(scene.after_putting(cell, none))
  expect_only(tab, ".board .mark", elsewhere + marks_in(".board", cell, way.clashes))
  expect_crosses(tab, ".board", survey.dead_holes(library, scene.after_putting(cell, way.look)))
}

pub fn expect_close_up(tab: BrowserTab, scene: Scene, shown: Candidate?, cell: Cell) {
  notes = tab.texts(css(".notes h2, .notes p"))
  way = shown else {
    expect notes[0] == "{name_of(cell)} is a hole" and tab.count(css(".loupe .trial")) == 0
    return
  }

  verdict = if Side.all.all(side => scene.neighbor(cell, side) is none) {
    "Exact fit. It has no neighbors to match yet."
  } else if way.clashes.is_empty() {
    "Exact fit. Every pixel that touches a neighbor matches it."
  } else {
    "{pixels_off(way)}. Each marked pixel differs from one that it touches."
  }

  look = way.look
  var wanted: List<Text> = [
    title_of(look),
    "{look.tile.terrain.label} · {treatment_of(look)}",
    verdict,
  ]
  if not way.dead_ends.is_empty() {
    wanted.push(
      "With this here, nothing in the library fits {names_stranded_by(way, cell)} exactly."
    )
  }

  expect notes == wanted
  expect tab.count(css(".notes .good")) == Int(way.clashes.is_empty())
  expect tab.is_visible("Lift out") == (scene.at(cell) == look)
  expect_trial(tab, ".loupe", way, cell)
}

fn pixels_off(way: Candidate) -> Text { "{way.clashes.size.with_noun("pixel", "pixels")} off" }

// What a card should show, which is way `number` of `way_count`, counting from 0.
pub data Face { way: Candidate, number: Int, way_count: Int }

pub fn expect_shelf(tab: BrowserTab, kind: Str, faces: [Face], scene: Scene, cell: Cell?) {
  expect tab.texts(css(".{kind} .badge")) == ["{faces.size}"]
  expect tab.texts(css(".{kind} .offer")) == faces.map(face => words_on(face, scene, cell))
}

fn words_on(face: Face, scene: Scene, selected: Cell?) -> Text {
  (way, look) = (face.way, face.way.look)
  var words: List<Text> = [look.tile.name, look.tile.artist.label, treatment_of(look)]
  if look.tile.is_drawn() { words.insert(2, "Drawn here") }
  if selected is some(cell) {
    if scene.at(cell) is some(placed)
        and (placed.tile, placed.picture) == (look.tile, look.picture) {
      words.insert(0, "Placed")
    }

    if not way.clashes.is_empty() { words.push(pixels_off(way)) }
    if not way.dead_ends.is_empty() {
      words.push("Nothing would fit {names_stranded_by(way, cell)}")
    }
  }

  if face.way_count > 1 { words.push("{face.number + 1}/{face.way_count}") }
  if selected is not none { words.push("Draw from this") }
  words.join(" ")
}

pub fn expect_facets(tab: BrowserTab, counts: FacetCounts, filters: Filters) {
  artists = Artist.all.map(artist => "{artist.label} {counts.artists[Int(artist)]}")
  terrains = Terrain.all.map(terrain => "{terrain.label} {counts.terrains[Int(terrain)]}")
  expect tab.texts(css(".choice")) == artists + terrains

  chosen = filters.artists.map(artist => Text(artist.label))
    + filters.terrains.map(terrain => Text(terrain.label))
  expect_only(
    tab,
    ".choice :checked",
    chosen.map(label => ".choice [aria-label='{label}']:checked"),
  )
  expect tab.is_checked("Turns") == filters.allows_turns
  expect tab.is_checked("Palette swaps") == filters.allows_swaps
}

// The sheet of one look, with the backward search.
pub fn expect_sheet(tab: BrowserTab, library: [Look], scene: Scene, chosen: Look) {
  looks = library.filter(look => look.tile == chosen.tile)
  expect_only(tab, ".looks button", looks.map(look => {
    dot = if survey.holes_joined_by(scene, look).is_empty() { ":not(.joins)" } else { ".joins" }
    picture =
      "img[src='data:image/png;base64,{codec.base64(Bitmap.of_picture(look.picture).png())}']"
    ".looks {dot}[aria-pressed={look == chosen}] > {picture}"
  }))

  holes = survey.holes_joined_by(scene, chosen)
  var labels = List<Text>()
  for at, hole in holes {
    way = search.judge(library, scene, hole, chosen)
    warning = if way.dead_ends.is_empty() {
      ""
    } else {
      " Nothing would fit {names_stranded_by(way, hole)}"
    }

    labels.push("Place in {name_of(hole)}{warning}")
    expect_trial(tab, ".spot:nth-child({at + 1})", way, hole)
  }

  expect tab.texts(css(".spot")) == labels
}
