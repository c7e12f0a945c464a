// Tiles are drawn in named inks, and a palette gives each ink its color.
import ./picture { Color }

pub type Palette = summer | autumn | winter | spring

// Water is the same in every palette, so islands in different seasons can share a sea.
pub table Ink | summer: Color | autumn: Color | winter: Color | spring: Color {
  deep        | 0x2b5d9b      | 0x2b5d9b      | 0x2b5d9b      | 0x2b5d9b
  shelf       | 0x3270b0      | 0x3270b0      | 0x3270b0      | 0x3270b0
  water       | 0x3b86c4      | 0x3b86c4      | 0x3b86c4      | 0x3b86c4
  shallow     | 0x5fb4dc      | 0x5fb4dc      | 0x5fb4dc      | 0x5fb4dc
  foam        | 0xd8f3f5      | 0xd8f3f5      | 0xd8f3f5      | 0xd8f3f5
  sand        | 0xf0d99a      | 0xf0d99a      | 0x9fb2c9      | 0xf0d99a
  grass_dark  | 0x4f9444      | 0x9c8438      | 0xbccde2      | 0x6db56b
  grass       | 0x74b84f      | 0xc4a94c      | 0xe6eef7      | 0x9ad47f
  grass_light | 0x9bd162      | 0xdcc668      | 0xffffff      | 0xc3e89a
  leaf_dark   | 0x1f5240      | 0x7a2f2b      | 0x2c4a5c      | 0x9c4a78
  leaf        | 0x2f7a45      | 0xbf5530      | 0x4c7a80      | 0xdd82a8
  leaf_light  | 0x52a34e      | 0xe88a3a      | 0xd2e6ee      | 0xf9c1d4
  dirt_dark   | 0xa17649      | 0x6f4c34      | 0x8b8fa6      | 0xb89468
  dirt        | 0xcfa56b      | 0x96694a      | 0xb4b4c4      | 0xe3c697
  crop_dark   | 0xc8922f      | 0x7d5236      | 0xa9b9d0      | 0x7a5cb8
  crop        | 0xf0c850      | 0xd9782d      | 0xd5dfec      | 0xb094e0
  stone_dark  | 0x555a70      | 0x555a70      | 0x555a70      | 0x555a70
  stone       | 0x878da0      | 0x878da0      | 0x878da0      | 0x878da0
  stone_light | 0xb9bfca      | 0xb9bfca      | 0xf2f7fc      | 0xb9bfca
  wood_dark   | 0x5e3b2a      | 0x5e3b2a      | 0x5e3b2a      | 0x5e3b2a
  wood        | 0xa56c3f      | 0xa56c3f      | 0xa56c3f      | 0xa56c3f
  roof_dark   | 0x9a3535      | 0x37506e      | 0x8e3a48      | 0x2f6f78
  roof        | 0xd6574a      | 0x527499      | 0xc85560      | 0x49a0a0
  petal       | 0xf26d7d      | 0xb5382e      | 0x8fb8e8      | 0xf58fc0
  plaster     | 0xfaf0dc      | 0xfaf0dc      | 0xe8d3ae      | 0xfaf0dc
  white       | 0xfdfdf8      | 0xfdfdf8      | 0xfdfdf8      | 0xfdfdf8
  red         | 0xd9443f      | 0xd9443f      | 0xd9443f      | 0xd9443f
  glow        | 0xffd95a      | 0xffd95a      | 0xffd95a      | 0xffd95a
  outline     | 0x2d2a3e      | 0x2d2a3e      | 0x2d2a3e      | 0x2d2a3e
}

pub fn Palette.color(self, ink: Ink) -> Color {
  match self {
    :summer => ink.summer
    :autumn => ink.autumn
    :winter => ink.winter
    :spring => ink.spring
  }
}
