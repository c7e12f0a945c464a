// Drawn tiles as they're stored, or carried in a file.
import json { Json }
import ./drawn { Drawn, is_sound }
import ./tile { Tile }

// What the page stores.
data Document { drawn: List<Frozen<Tile>> }
Document is Json { is_saved = true }

// `illegible` counts the entries that aren't tiles at all. The others may be damaged too.
pub data SavedTiles { tiles: List<Frozen<Tile>> = [], illegible: Int = 0 }

// A slot asks for this, though the page reads and writes by the two functions below.
pub SavedTiles is Json { skip illegible }

pub fn SavedTiles.text(self) -> Text { json.encode(Document { drawn: @tiles }) }

// No text is refused, since whatever is left of it may have someone's work in it.
pub fn SavedTiles.read(text: Str) -> SavedTiles? {
  if json.try_decode<Document>(text) is some(document) {
    return SavedTiles { tiles: document.drawn }
  }

  entries = json.try_decode<Entries>(text) else return pick_out(text)
  SavedTiles.salvage(entries.drawn)
}

data Entries is Json { drawn: json.RawJson }

// Reads a JSON list an entry at a time, so that a damaged one doesn't cost the rest.
pub fn SavedTiles.salvage(list: json.RawJson) -> SavedTiles {
  entries = json.try_decode<List<json.RawJson>>(list.text()) else return SavedTiles { illegible: 1 }
  tiles = entries.filter_map(entry => json.try_decode<Frozen<Tile>>(entry.text()))
  SavedTiles { tiles, illegible: entries.size - tiles.size }
}

// A name can't hold either of these, since its quotes would be escaped.
const tile_start = `{"id":`
const last_field = `"is_upright":`

// One wrong character keeps a whole text from being JSON. This finds the tiles that are still
// whole.
fn pick_out(text: Str) -> SavedTiles {
  pieces = text.split_text(tile_start)
  tiles = pieces[1..].filter_map(piece => {
    (details, rest) = piece.cut_text(last_field)
    json.try_decode<Frozen<Tile>>("{tile_start}{details}{last_field}{(try rest).cut('}').0}}")
  })

  SavedTiles { tiles, illegible: max(1, pieces.size - 1 - tiles.size) }
}

pub data RestoredTiles { drawn: Drawn, damaged: Int, surplus: Int }

// `surplus` counts the sound tiles that there was no room for.
pub fn SavedTiles.restore(self) -> RestoredTiles {
  claim every tile in result.drawn.tiles { @tiles.has(tile) and is_sound(tile) }

  // A damaged tile costs no other, and each is counted.
  claim result.damaged == @illegible + @tiles.count(tile => not is_sound(tile))
  claim result.surplus >= 0
  claim if result.surplus == 0 {
    every tile in @tiles { result.drawn.tiles.has(tile) == is_sound(tile) }
  }

  claim if @tiles.size <= 200 and @tiles.all_distinct(tile => tile.id) { result.surplus == 0 }

  var drawn = Drawn(), damaged = @illegible, surplus = 0
  for at, tile in @tiles {
    invariant drawn.tiles.size <= at and every kept in drawn.tiles { @tiles[..at].has(kept) }

    if not is_sound(tile) { damaged += 1 } else if not drawn.add(tile) { surplus += 1 }
  }

  RestoredTiles { drawn, damaged, surplus }
}

pub fn RestoredTiles.left_out(self) -> Int { @damaged + @surplus }

pub proof fn reads_as_it_was_stored(drawn: Drawn) {
  claim SavedTiles.read(SavedTiles { tiles: drawn.tiles }.text())
    == SavedTiles { tiles: drawn.tiles }
}
