// Draws the water's paths, which are bright in the sand and fade away above it.
import browser
import ../rules/vector { Vector }
import ../world/terrain { sand_top }

pub fn draw(pen: CanvasRenderingContext2D, trails: [List<Vector>]) {
  pen.begin_path()
  for trail in trails {
    pen.move_to(trail[0].x, trail[0].y)
    for point in trail[1..] { pen.line_to(point.x, point.y) }
  }

  // A blue edge shows on pale sand, and a white core on dark.
  pen.line_cap = :round
  stroke(pen, "0 150 190", 0.6)
  stroke(pen, "205 255 255", 0.22)
}

fn stroke(pen: CanvasRenderingContext2D, color: Str, width: F64) {
  fade = pen.create_linear_gradient(0, 10, 0, sand_top)
  fade.add_color_stop(0, "rgb({color} / 0)")
  fade.add_color_stop(0.8, "rgb({color} / 0.2)")
  fade.add_color_stop(1, "rgb({color} / 0.75)")
  pen.stroke_style = fade
  pen.line_width = width
  pen.stroke()
}
