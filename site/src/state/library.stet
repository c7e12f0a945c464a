// The library is generated when the page opens, and never changes.
import ../art/collective
import ../rules/look { all_looks }

pub live tiles = collective.draw_library()
pub live looks = all_looks(@tiles)
