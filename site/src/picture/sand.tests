fn color_at(pixels: Pixels, x: Int, y: Int) -> Color? {
  at = ((y - pixels.top) * pixels.width + x) * 4
  if y < pixels.top or pixels.bytes[at + 3] == 0 { return none }
  Color {
    red: F64(pixels.bytes[at]),
    green: F64(pixels.bytes[at + 1]),
    blue: F64(pixels.bytes[at + 2]),
  }
}

// Light and shade change a color's brightness, but hardly its proportion of blue to red.
fn grade_shown_by(color: Color) -> Grade? {
  Grade.all.min_by(grade => {
    miss = color.blue / color.red - color_of(grade).blue / color_of(grade).red
    (miss.abs() * 1000.0).to_int_clamped()
  })
}

test "the picture shows each size of grain where it lies, and no sand in the open water" {
  fresh = Spring(1, 1)
  pixels = paint(fresh, Mingling(fresh.water))
  grade = each(Grade.fine, Grade.medium, Grade.coarse, Grade.grit)
  var shown = 0
  for x in 0..fresh.bed.columns {
    for y in 0..rows {
      color = color_at(pixels, x * 4 + 2, y * 4 + 2) else continue
      expect y > 80
      if fresh.bed.grain(Spot { x, y })?.grade == grade and grade_shown_by(color) == grade {
        shown += 1
      }
    }
  }

  // A few are hidden behind larger neighbors.
  expect shown * 10 > fresh.bed.census().count(grade) * 8
}
