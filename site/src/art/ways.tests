test "however a road winds, it touches only the middle of its own borders" (seed: u8) {
  var rng = random.new(seed), drawing: Drawing = [:grass; pixel_count]
  draw_road(edit drawing, [:north, :west], 2.0, edit rng)
  for index, ink in drawing {
    pixel = Pixel.at(index)
    is_gate = (pixel.y == 0 and 6 <= pixel.x <= 9) or (pixel.x == 0 and 6 <= pixel.y <= 9)
    if pixel.is_on_border() { expect (ink != :grass) == is_gate }
  }
}
