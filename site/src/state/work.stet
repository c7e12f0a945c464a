// The scene that's being worked on.
import ../art/bitmap { Bitmap }
import ../art/starters { Starter }
import ./library

pub live scene = Starter.harbor.lay(library.looks)
pub live scene_url = Bitmap.of_scene(@scene).url()
