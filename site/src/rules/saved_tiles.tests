import ./drawn { sealed }
import ./samples { dotted, numbered, numbered_tiles }

fn restored_from(text: Str) -> RestoredTiles {
  SavedTiles.read(text)?.restore() else panic("no text is refused")
}

// The last has a name that looks like JSON.
fn three_tiles() -> List<Frozen<Tile>> {
  awkward = Tile { ..dotted([]).value, name: `{"id":"is_upright":}]\` }
  [numbered(0), numbered(1), Frozen.of(sealed(awkward))]
}

test "drawn tiles come back as they were stored, each once" {
  tiles = three_tiles()
  restored = restored_from(SavedTiles { tiles: tiles + tiles }.text())
  expect restored.drawn.tiles == tiles and restored.left_out() == 0
}

test "a damaged tile costs only itself, whether or not the text is still JSON" {
  tiles = three_tiles()
  at = each(0..3)
  (sound, damaged) = each(
    (`["grass",`, `[`),
    (`["grass",`, `["red",`),
    (`["grass",`, `["mauve",`),
    (`["grass",`, `[,`),
    (`["grass",`, `["grass,`),
    (`"ines"`, `"kofi"`),
    (`"ines"`, `7`),
    (`"swaps":[]`, `"swaps":["summer"]`),
    (`"terrain":"meadow",`, ""),
    (`false}`, `false`),
    (`{"id":{"drawn"`, `{"id":{"generated"`),
    (`{"id":{"drawn"`, `"id":{"drawn"`),
    (tiles[at].id.text(), tiles[(at + 1) % 3].id.text()),
  )
  entry = json.encode(tiles[at])
  restored =
    restored_from(SavedTiles { tiles }.text().replace(entry, entry.replace(sound, damaged)))

  expect restored.drawn.tiles == tiles.filter(tile => tile != tiles[at]) and restored.damaged == 1
}

test "text that's cut short keeps the tiles before the cut, and is never taken for sound" {
  tiles = three_tiles()
  text = SavedTiles { tiles }.text()
  for size in 0..text.size by 37 {
    cut = text.first_bytes(size)
    restored = restored_from(cut)
    expect restored.drawn.tiles == tiles.filter(tile => cut.contains(json.encode(tile)))
    expect restored.damaged == 1
  }
}

test "a tile can't take a generated one's id, or have a name that the editor refuses" {
  tiles = [dotted([]), Frozen.of(sealed(Tile { ..dotted([]).value, name: " " }))]
  expect SavedTiles { tiles }.restore() == RestoredTiles { drawn: Drawn(), damaged: 2, surplus: 0 }
}

test "tiles past the limit are counted" {
  tiles = numbered_tiles(202)
  restored = SavedTiles { tiles }.restore()
  expect restored.drawn.tiles == tiles[..200] and restored.surplus == 2
}
