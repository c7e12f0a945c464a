// These tiles are generated when the page opens, and never change.
import ../art/collective
import ../art/starters { Starter }
import ../rules/look { all_looks }
import ../rules/scene { Scene }

pub live tiles = collective.draw_library()
pub live looks = all_looks(@tiles)

// No drawn tile is used, so a starter is the same in every browser.
pub fn lay(starter: Starter) -> Scene { starter.lay(@looks) }
