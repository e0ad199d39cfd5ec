// Paints the cloudy water inside the bed, which shows in the gaps between the grains.
import ../rules/bed { rows }
import ../rules/vector { Vector }
import ../world/noise
import ../world/spring { Spring }
import ../world/terrain { sand_top }
import ./pixels { Color, Pixels, hex }
import ./relief { Relief }
import ./softness { Softness }

// A cloud has no sharp edges, so it's painted coarsely, and the canvas smooths it.
const cells_per_pixel = 2

const murk = hex(0x4c837c)
const silt = hex(0xc8cfb0)
const shade = hex(0x7d7a5e)

pub fn paint(spring: Spring, relief: Relief) -> Pixels {
  softness = Softness(spring.water.looseness)
  var pixels = Pixels(spring.bed.columns / cells_per_pixel, rows / cells_per_pixel)
  for x in 0..pixels.width {
    for y in 0..pixels.height {
      point = Vector { x: F64(x) + 0.5, y: F64(y) + 0.5 } * F64(cells_per_pixel)
      loose = softness.at(point)

      // It fills all that's under the surface, and the throat of a vent that has blown that away.
      buried = noise.ease((point.y - relief.at(point.x).level) / 7.0)
      opacity = max(buried, loose * noise.ease((point.y - F64(sand_top - 16)) / 24.0))
      if opacity > 0.0 {
        pixels.fill(x, y, 1, 1, color_at(point, loose, spring.ticks).packed(opacity: opacity))
      }
    }
  }

  pixels
}

// Silt billows up through loose sand. Where the sand is firm, a gap is still and in shadow.
fn color_at(point: Vector, loose: F64, ticks: Int) -> Color {
  light = min(1.0, 1.75 - point.y / 125.0)
  if loose == 0.0 { return shade * light }
  rise = point.y + 0.35 * F64(ticks)
  billows = noise.hills(point.x / 8.0, rise / 11.0, 3)
  wisps = noise.hills(point.x / 3.5 + billows, (rise + 0.2 * F64(ticks)) / 5.0, 4)
  cloud = murk.toward(silt, 0.5 + 0.33 * billows + 0.17 * wisps)
  shade.toward(cloud, noise.ease(1.3 * loose)) * light
}
