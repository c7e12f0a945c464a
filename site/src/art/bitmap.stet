// Turns pictures into PNGs. The same ones are shown on the page and downloaded.
import codec
import crc
import ../rules/picture { Color, Picture, tile_size }
import ../rules/scene { Scene, all_cells, columns, rows }

// Each pixel is a place in `colors`, where the first is transparent. A byte is enough, since the
// palettes have far fewer than 256 colors between them.
pub type Bitmap { width: Int, height: Int, colors: List<Color> = [0], pixels: List<u8> }

pub fn Bitmap.of_picture(picture: Picture) -> Bitmap {
  var bitmap = blank(tile_size, tile_size)
  bitmap.draw(picture, 0, 0)
  bitmap
}

// Holes are transparent.
pub fn Bitmap.of_scene(scene: Scene) -> Bitmap {
  var bitmap = blank(columns * tile_size, rows * tile_size)
  for cell in all_cells {
    look = scene.at(cell) else continue
    bitmap.draw(look.picture, cell.column * tile_size, cell.row * tile_size)
  }

  bitmap
}

fn blank(width: Int, height: Int) -> Bitmap {
  Bitmap { width, height, pixels: List.filled(width * height, u8(0)) }
}

fn Bitmap.draw(edit self, picture: Picture, left: Int, top: Int) {
  for index, color in picture {
    place = @place_of(color)
    @pixels[(top + index / tile_size) * @width + left + index % tile_size] = place
  }
}

fn Bitmap.place_of(edit self, color: Color) -> u8 {
  if @colors[1..].find(color) is some(place) { return u8(place + 1) }
  @colors.push(color)
  u8(@colors.size - 1)
}

pub fn Bitmap.enlarged(self, scale: Int) -> Bitmap {
  (width, height) = (@width * scale, @height * scale)
  pixels =
    List.filled_by(width * height, at => @pixels[at / width / scale * @width + at % width / scale])
  Bitmap { width, height, colors: @colors, pixels }
}

pub fn Bitmap.url(self) -> Url {
  Url.picture("data:image/png;base64,{codec.base64(@png())}") else panic("a PNG is a picture")
}

pub fn Bitmap.png(self) -> List<u8> {
  var header = List<u8>()
  header.put_be32(u32(@width))
  header.put_be32(u32(@height))
  header.extend([8, 3, 0, 0, 0])  // A pixel is an 8-bit index, and there's no interlacing.

  var file: List<u8> = [0x89, 'P', 'N', 'G', '\r', '\n', 0x1a, '\n']
  add_chunk(edit file, "IHDR", header)
  add_chunk(edit file, "PLTE", @colors.flat_map(red_green_blue))
  add_chunk(edit file, "tRNS", [0])
  add_chunk(edit file, "IDAT", @zlib_stream())
  add_chunk(edit file, "IEND", [])
  file
}

fn red_green_blue(color: Color) -> List<u8> {
  [u8.wrap(color >> 16), u8.wrap(color >> 8), u8.wrap(color)]
}

fn add_chunk(edit file: List<u8>, kind: Str, body: [u8]) {
  file.put_be32(u32(body.size))
  file.extend(kind)
  file.extend(body)
  file.put_be32(crc.crc32(crc.crc32(0, kind), body))
}

// The pictures are small, so each row is a block of its own that isn't compressed (RFC 1951,
// 3.2.4).
fn Bitmap.zlib_stream(self) -> List<u8> {
  var stream: List<u8> = [0x78, 0x01], all_lines = List<u8>()
  for y in 0..@height {
    // The 0 means that it has no filter.
    line = concat([[0], @pixels[y * @width..(y + 1) * @width]])
    stream.push(if y == @height - 1 { 1 } else { 0 })
    stream.put_le16(u16(line.size))
    stream.put_le16(~u16(line.size))
    stream.extend(line)
    all_lines.extend(line)
  }

  stream.put_be32(adler32(all_lines))
  stream
}

fn adler32(bytes: [u8]) -> u32 {
  var low: u32 = 1, high: u32 = 0
  for byte in bytes {
    low = (low + byte) % 65521
    high = (high + low) % 65521
  }

  (high << 16) | low
}
