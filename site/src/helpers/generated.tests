// The generated tiles and the first starter, as a new browser has them.
import ../art/collective
import ../art/starters { Starter }
import ../rules/look { all_looks }
import ../rules/scene { Scene }
import ../rules/tile { Artist, Tile }

pub fn generated(name: Str, artist: Artist) -> Frozen<Tile> {
  tiles = collective.draw_library()
  tiles.first_where(tile => tile.name == name and tile.artist == artist)
    else panic("it isn't there")
}

pub fn harbor() -> Scene { Starter.harbor.lay(all_looks(collective.draw_library())) }
