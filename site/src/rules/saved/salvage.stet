// Finding the entries in a scene's text that's damaged.
part of saved

data Entries is Json { placements: List<json.RawJson>, drawn: json.RawJson? = none }
data Position is Json { column: Int, row: Int }

fn Position.cell(self) -> Cell? {
  Cell { column: try Column.of(@column), row: try Row.of(@row) }
}

// Reads an entry at a time, so that a damaged one doesn't cost the rest.
fn salvage(text: Str) -> Saved? {
  parts = try json.try_decode<Entries>(text)
  entries = parts.placements

  // A list in which nothing has a position is a list of something else.
  if not entries.is_empty() and entries.all(entry => position_in(entry) is none) { return none }

  var saved = Saved { placements: [] }
  if parts.drawn is some(list) { saved.carried = SavedTiles.salvage(list) }
  for entry in entries {
    if json.try_decode<Placement>(entry.text()) is some(placed) {
      saved.placements.push(placed)
    } else {
      saved.illegible_cells.push(position_in(entry)?.cell())
    }
  }

  saved
}

fn position_in(entry: json.RawJson) -> Position? { json.try_decode<Position>(entry.text()) }
