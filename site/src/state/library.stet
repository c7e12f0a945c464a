// The drawn tiles, from the newest, and then the generated ones.
import ../rules/drawn { most_drawn }
import ../rules/look { all_looks }
import ./generated
import ./store

pub const no_room = "A browser holds up to {most_drawn} drawn tiles."

pub live drawn = store.drawn
live newest_first = @drawn.tiles.reversed()
pub live tiles = @newest_first + generated.tiles
pub live looks = all_looks(@newest_first) + generated.looks
