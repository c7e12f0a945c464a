// Reads back all that the page draws. What it should draw comes from the proved rules, and the
// words and coordinates are written out again here, so that nothing is shared with the views.
import test_tabs { BrowserTab, css }
import ./art/bitmap { Bitmap }
import ./page { png_of }
import ./rules/look { Look }
import ./rules/picture { Pixel }
import ./rules/scene { Cell, Scene, all_cells }
import ./rules/search { Candidate }
import ./rules/survey

pub fn title_of(look: Look) -> Text { "{look.tile.name} by {look.tile.artist.label}" }

pub fn name_of(cell: Cell) -> Text { "{Char("ABCDEFGHIJKLMNOP"[cell.column])}{cell.row + 1}" }

// Each of `wanted` is on the page, and nothing else matches `kind`.
fn expect_only(tab: BrowserTab, kind: Str, wanted: [Text]) {
  // Asking for them one at a time is slow, so that's only done to say which are missing.
  if not wanted.is_empty() and tab.count(css(wanted.join(", "))) != wanted.size {
    expect wanted.filter(selector => tab.count(css(selector)) != 1) == []
  }

  expect "{tab.count(css(kind))} of {kind}" == "{wanted.size} of {kind}"
}

fn in_cell(cell: Cell) -> Text { "g[transform='translate({16 * cell.column} {16 * cell.row})']" }

fn marks_in(part: Str, cell: Cell, pixels: [Pixel]) -> List<Text> {
  pixels.map(pixel => "{part} {in_cell(cell)} > .mark[x='{pixel.x}'][y='{pixel.y}']")
}

fn marks_of_seams(scene: Scene) -> List<Text> {
  all_cells.flat_map(cell => marks_in(".board", cell, survey.clashes_at(scene, cell)))
}

fn expect_crosses(tab: BrowserTab, part: Str, holes: [Cell]) {
  expect_only(tab, "{part} .dead-end", holes.map(hole => "{part} {in_cell(hole)} > .dead-end"))
}

// The scene and the line under it, while no card is pointed at.
pub fn expect_scene(tab: BrowserTab, library: [Look], scene: Scene) {
  is_drawn = png_of(tab, "#scene-image") == Bitmap.of_scene(scene).png()
  expect is_drawn
  expect_only(tab, ".cell", all_cells.map(cell => {
    place = ":nth-child({16 * cell.row + cell.column + 1})"
    match scene.at(cell) {
      some(look) => ".cell{place}:not(.hole)[aria-label='{name_of(cell)}: {title_of(look)}']"
      none => ".cell{place}.hole[aria-label='{name_of(cell)}: hole']"
    }
  }))

  dead_holes = survey.dead_holes(library, scene)
  expect_only(tab, ".board .mark", marks_of_seams(scene))
  expect_crosses(tab, ".board", dead_holes)
  expect tab.count(css(".board .trial")) == 0

  (holes, misfits) = (scene.holes().size, survey.misfits(scene).size)
  var status: List<Text> = [holes.with_noun("hole", "holes")]
  if dead_holes.size > 0 { status.push("{dead_holes.size} that nothing fits") }
  if misfits > 0 { status.push("{misfits} tiles clash") }
  if holes == 0 and misfits == 0 { status = ["Finished! Every border matches."] }
  expect tab.texts(css(".progress p")) == [status.join(" · ")]
  expect tab.is_disabled("Fill all") == (holes == 0) and tab.is_disabled("Next hole") == (holes == 0)
}
