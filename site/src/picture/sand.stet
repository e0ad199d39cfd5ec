// Paints the cut face of the bed, a grain at a time.
import ../rules/bed { Bed, Spot, rows }
import ../rules/grain { Grade, Grain }
import ../world/spring { Spring }
import ./mingling { Mingling }
import ./pixels { Color, Pixels, hex, pixels_per_cell }
import ./softness { Softness }

pub table color_of(grade: Grade) -> Color {
  :fine   => hex(0xf7eed6)
  :medium => hex(0xe6b566)
  :coarse => hex(0xc9654a)
  :grit   => hex(0x594a72)
}

// In pixels. The larger grains overlap their neighbors.
table width_of(grade: Grade) -> Int {
  :fine   => 3
  :medium => 4
  :coarse => 5
  :grit   => 6
}

const lit_water = hex(0x4fd0d4)

pub fn paint(spring: Spring, mingling: Mingling) -> Pixels {
  var grains = List<(Spot, Grain)>(), highest = rows
  for x in 0..spring.bed.columns {
    for y in 0..rows {
      grain = spring.bed.grain(Spot { x, y }) else continue
      grains.push((Spot { x, y }, grain))
      highest = min(highest, y)
    }
  }

  mingling.mingle(edit grains, spring.bed.columns)
  top = max(highest - 2, 0) * pixels_per_cell
  var pixels = Pixels(spring.bed.columns * pixels_per_cell, rows * pixels_per_cell, top: top)
  softness = Softness(spring.water.looseness)
  for (spot, grain) in grains { paint_pores(edit pixels, spring.bed, softness, spot, grain) }
  for (spot, grain) in grains { paint_grain(edit pixels, spot, grain) }
  pixels
}

// Less light reaches the bottom of the cut.
fn daylight(spot: Spot) -> F64 { min(1.0, 1.45 - F64(spot.y) / 200.0) }

// The gaps between firm grains are in shadow, and those between loose ones shine with water.
fn paint_pores(edit pixels: Pixels, bed: Bed, softness: Softness, spot: Spot, grain: Grain) {
  if bed.is_water(spot.moved(0, -1)) or bed.is_water(spot.moved(0, 1)) { return }
  looseness = softness.at(spot.middle())
  color = (color_of(grain.grade) * 0.74).toward(lit_water, looseness * 0.55) * daylight(spot)
  side = pixels_per_cell
  pixels.fill(spot.x * side, spot.y * side, side, side, color.packed())
}

// A grain is a ball that's lit from above. Each sits a little off center, which hides the grid.
fn paint_grain(edit pixels: Pixels, spot: Spot, grain: Grain) {
  width = width_of(grain.grade)
  center = (spot.middle() + grain.motion.offset) * F64(pixels_per_cell)
  left = center.x.to_int_clamped() - width / 2 + grain.shade % 3 - 1
  top = center.y.to_int_clamped() - width / 2 + grain.shade / 3 % 3 - 1
  color = color_of(grain.grade) * (daylight(spot) * (0.92 + F64(grain.shade) / 1800.0))
  pixels.fill(left + 1, top, width - 2, 1, (color * 1.12).packed())
  pixels.fill(left, top + 1, width, width - 2, color.packed())
  pixels.fill(left + 1, top + width - 1, width - 2, 1, (color * 0.82).packed())
}
