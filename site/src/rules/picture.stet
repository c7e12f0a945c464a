// A tile's square of pixels, and its four borders.

pub const tile_size = 16
pub const last = tile_size - 1
pub const pixel_count = tile_size * tile_size

// A color is 0xRRGGBB, so two colors look the same just when they're equal.
pub type Color = u32

// The colors go row by row, from the top left.
pub type Picture = [Color; pixel_count]

// The colors along one border, from left to right or from top to bottom.
pub type Edge = [Color; tile_size]

pub type Offset = Int where 0 <= it < tile_size
pub data Pixel { x: Offset, y: Offset }

pub fn Pixel.at(index: Int) -> Pixel { Pixel { x: index % tile_size, y: index / tile_size } }
pub fn Pixel.inside(x: Int, y: Int) -> Pixel? { Pixel { x: try Offset.of(x), y: try Offset.of(y) } }
pub fn Pixel.is_on_border(self) -> Bool { @x == 0 or @x == last or @y == 0 or @y == last }
pub fn Pixel.index(self) -> Int { @y * tile_size + @x }

// They go row by row, from the top left.
pub const all_pixels: List<Pixel> = List.filled_by(pixel_count, index => Pixel.at(index))

pub type Side = north | east | south | west

pub table opposite(side: Side) -> Side {
  :north => :south
  :east  => :west
  :south => :north
  :west  => :east
}

pub fn border_pixel(side: Side, along: Offset) -> Pixel {
  match side {
    :north => Pixel { x: along, y: 0 }
    :east => Pixel { x: last, y: along }
    :south => Pixel { x: along, y: last }
    :west => Pixel { x: 0, y: along }
  }
}

pub fn edge_of(picture: Picture, side: Side) -> Edge {
  claim every along in 0..tile_size { result[along] == picture[border_pixel(side, along).index()] }

  var edge: Edge = [0; tile_size]
  for along in 0..tile_size { edge[along] = picture[border_pixel(side, along).index()] }
  edge
}
