import ./sprites

test "a sprite is centered, and the ground shows through its dots" {
  var drawing: Drawing = [:water; 256]
  sprites.buoy.stamp(edit drawing)
  expect drawing[5 * 16 + 5..5 * 16 + 11] == [:water, :water, :glow, :glow, :water, :water]
  expect drawing.count(ink => ink != :water) == 20
}
