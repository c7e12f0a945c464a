// The sentences that describe a look or a fit.
import ../rules/look { Look }
import ../rules/palette { Ink }
import ../rules/scene { Cell }
import ../rules/search { Candidate }

pub fn title(look: Look) -> Text { "{look.tile.name} by {look.tile.artist.label}" }

// What has been done to the tile.
pub fn treatment(look: Look) -> Text {
  turn = if look.tile.is_upright { "Upright" } else { look.turn.label }
  if look.is_swapped() { "{turn}, {look.palette.name} swap" } else { turn }
}

pub fn subtitle(look: Look) -> Text { "{look.tile.terrain.label} · {treatment(look)}" }

pub fn verdict(way: Candidate) -> Text {
  if way.is_exact() { "Exact fit" } else { pixels_off(way.clashes.size) }
}

pub fn pixels_off(count: Int) -> Text { "{count.with_noun("pixel", "pixels")} off" }

// The holes that nothing could fill with `way` in `cell`, as in "H6 or J6".
pub fn stranded(way: Candidate, cell: Cell) -> Text {
  way.dead_ends.filter_map(side => cell.beside(side)?.name()).join(" or ")
}

pub fn capitalized(word: Str) -> Text { "{word[..1].upper_ascii()}{word[1..]}" }

// The ink grass_light is "Light grass".
pub fn ink_label(ink: Ink) -> Text { capitalized(ink.name.split('_').list().reversed().join(" ")) }
