// Draws the open water. Like all that's drawn on the canvas, it's measured in cells.
import browser
import ../rules/bed { rows }

pub fn draw_water(pen: CanvasRenderingContext2D, width: F64) {
  depths = pen.create_linear_gradient(0, 0, 0, rows)
  depths.add_color_stop(0, "#0c4658")
  depths.add_color_stop(0.3, "#1a8a92")
  depths.add_color_stop(0.55, "#2aa39e")
  depths.add_color_stop(1, "#0a3440")
  pen.fill_style = depths
  pen.fill_rect(0, 0, width, rows)
}
