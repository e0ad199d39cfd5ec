import ../rules/bed { Spot }
import ./floor

// The red, green, blue and opacity that are painted behind a cell.
fn behind(pixels: Pixels, spot: Spot) -> List<Int> {
  at = (spot.y / cells_per_pixel * pixels.width + spot.x / cells_per_pixel) * 4
  pixels.bytes[at..at + 4].map(byte => Int(byte))
}

test "the gaps in a boiling vent are filled with billowing cloud, and the open water stays clear" {
  set_time_limit(2m)
  var spring = Spring(1, 1), relief = Relief(64, floor.untouched)
  for _ in 0..480 {
    spring.tick(80)
    relief.follow(spring.bed)
  }

  pixels = paint(spring, relief)
  var gaps = List<List<Int>>()
  for x in 0..spring.bed.columns {
    for y in 0..40 { expect behind(pixels, Spot { x, y })[3] == 0 }
    for y in sand_top + 14..sand_top + 34 {
      if spring.bed.is_water(Spot { x, y }) { gaps.push(behind(pixels, Spot { x, y })) }
    }
  }

  // The pool's own teal has under a third as much red as green.
  expect gaps.size > 50 and gaps.all(gap => gap[3] > 200 and 2 * gap[0] > gap[1])
  reds = gaps.map(gap => gap[0]).sorted()
  expect reds[reds.size - 1] - reds[0] > 30
}
