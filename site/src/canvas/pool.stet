// Draws the open water, and what grows in it. Like all that's drawn on the canvas, it's measured in
// cells. None of it affects the spring.
import browser
import ../rules/bed { rows }
import ../world/noise

pub fn draw_water(pen: CanvasRenderingContext2D, width: F64) {
  depths = pen.create_linear_gradient(0, 0, 0, rows)
  depths.add_color_stop(0, "#0c4658")
  depths.add_color_stop(0.3, "#1a8a92")
  depths.add_color_stop(0.55, "#2aa39e")
  depths.add_color_stop(1, "#0a3440")
  pen.fill_style = depths
  pen.fill_rect(0, 0, width, rows)
}

pub fn draw_sunbeams(pen: CanvasRenderingContext2D, width: F64, seconds: F64) {
  light = pen.create_linear_gradient(0, 0, 0, 84)
  light.add_color_stop(0, "rgb(200 255 240 / 0.035)")
  light.add_color_stop(1, "rgb(200 255 240 / 0)")
  pen.fill_style = light
  for beam in 0..12 {
    x = width * (0.35 + 0.06 * F64(beam)) + 14.0 * noise.wave(seconds / 7.0, beam)
    spread = 5.0 + 4.0 * noise.wave(seconds / 3.0, beam + 20)
    foot = x - (width * 1.1 - x) * 0.25
    pen.begin_path()
    pen.move_to(x - spread, 0)
    pen.line_to(x + spread, 0)
    pen.line_to(foot + spread * 2.0, 84)
    pen.line_to(foot - spread * 2.0, 84)
    pen.fill()
  }
}

// Tufts of eelgrass stand along the back of the floor. The nearer ones are taller and darker.
pub fn draw_eelgrass(pen: CanvasRenderingContext2D, width: F64, seconds: F64) {
  for tuft in 0..=(width / 32.0).to_int_clamped() {
    nearness = if tuft % 2 == 0 { 0.5 + 0.5 * noise.unit(tuft, 0, 1) } else { 0.0 }
    middle = 32.0 * (F64(tuft) + 0.7 * (noise.unit(tuft, 0, 5) - 0.5))
    root = 53.0 + 9.0 * nearness
    pen.begin_path()
    for blade in 0..7 {
      x = middle + 9.0 * (noise.unit(tuft, blade, 2) - 0.5)
      height = (17.0 + 17.0 * nearness) * (0.45 + 0.6 * noise.unit(tuft, blade, 3))
      lean = 0.07 * F64(blade - 3) + 0.16 * (seconds * 0.7 + x * 0.2).sin()
      trace_blade(pen, x, root, height, lean * height)
    }

    green = pen.create_linear_gradient(0, root, 0, root - 6.0)
    green.add_color_stop(0, "rgb(14 100 88 / 0)")
    green.add_color_stop(1, "rgb(14 100 88 / {0.3 + 0.45 * nearness})")
    pen.fill_style = green
    pen.fill()
  }
}

fn trace_blade(pen: CanvasRenderingContext2D, x: F64, y: F64, height: F64, lean: F64) {
  pen.move_to(x - 0.3, y)
  pen.quadratic_curve_to(x - 1.0 - lean * 0.2, y - height * 0.6, x + lean, y - height)
  pen.quadratic_curve_to(x + 1.0 - lean * 0.2, y - height * 0.6, x + 0.3, y)
}
