// The drawn tiles, from the newest, and then the generated ones.
import ../rules/look { all_looks }
import ./generated
import ./store

live newest_first = store.drawn.tiles.reversed()
pub live tiles = @newest_first + generated.tiles
pub live looks = all_looks(@newest_first) + generated.looks
