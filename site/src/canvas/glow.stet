// Draws the glow of a crack that's filling with pressure.
import browser
import ../rules/bed { rows }
import ../world/terrain

// The glow fades out just at the bottom of the picture, and widens as it brightens.
const radius = 14.0

// `pressure` runs from 0 to 100.
pub fn draw(pen: CanvasRenderingContext2D, crack: Int, pressure: Int) {
  if pressure == 0 { return }
  fill = F64(pressure) / 100.0
  pen.save()
  pen.translate(F64(terrain.crack_x(crack)), F64(rows) - radius)
  pen.scale(1.0 + fill, 1.0)
  light = pen.create_radial_gradient(0, 0, 0, 0, 0, radius)
  light.add_color_stop(0, "rgb(255 215 130 / {0.95 * fill})")
  light.add_color_stop(0.45, "rgb(255 140 50 / {0.6 * fill})")
  light.add_color_stop(1, "rgb(255 100 40 / 0)")
  pen.global_composite_operation = :screen
  pen.fill_style = light
  pen.fill_rect(-radius, -radius, 2.0 * radius, 2.0 * radius)
  pen.restore()
}
