// The library is generated when the page opens, and never changes.
import ../art/collective
import ../rules/look { looks_of }

pub live tiles = collective.draw_library()
pub live looks = @tiles.flat_map(looks_of)
