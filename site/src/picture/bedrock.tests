import ../rules/bed { Spot }

test "the bedrock is painted over all of its solid cells, and at most one cell beyond them" {
  bed = terrain.lay_bed(5, 1)
  pixels = paint(bed.columns)
  for x in 0..bed.columns {
    for y in 0..rows {
      spot = Spot { x, y }
      opacity = pixels.bytes[((y * 4 + 2) * pixels.width + x * 4 + 2) * 4 + 3]
      is_by_rock = [-1, 0, 1].any(dx => {
        [-1, 0, 1].any(dy => bed.has(spot.moved(dx, dy)) and bed.is_solid(spot.moved(dx, dy)))
      })

      if bed.is_solid(spot) { expect opacity == 255 }
      if not is_by_rock { expect opacity == 0 }
    }
  }
}
