// Draws the pebbles and the fingers.
import browser
import math { pi, tau }
import ../world/body { Body }
import ../world/noise
import ../world/pebble { Pebble }

// Each kind of stone has a lit color and a shaded one.
const stones = [("#c9d6da", "#4d626e"), ("#a9cdb4", "#35604f"), ("#7d8896", "#1f2733")]

// Moves the pen to the body's center, and returns how far it reaches across and down.
fn center_on(pen: CanvasRenderingContext2D, body: Body) -> (F64, F64) {
  center = body.center.middle()
  pen.translate(center.x, center.y)
  (F64(body.half_width) + 0.9, F64(body.half_height) + 0.9)
}

pub fn draw_pebble(pen: CanvasRenderingContext2D, pebble: Pebble) {
  pen.save()
  (across, down) = center_on(pen, pebble.body)
  (lit, shaded) = stones[pebble.look % stones.size]
  shading = pen.create_radial_gradient(-across * 0.35, -down * 0.6, 0.5, 0, 0, across * 1.15)
  shading.add_color_stop(0, lit)
  shading.add_color_stop(1, shaded)
  trace_pebble(pen, across, down, pebble.look)
  pen.fill_style = shading
  pen.fill()
  pen.stroke_style = if pebble.held_by is none { "rgb(8 24 30 / 0.5)" } else { "white" }
  pen.line_width = 0.35
  pen.stroke()
  pen.clip()
  draw_veins(pen, across, pebble.look)
  pen.restore()
}

fn trace_pebble(pen: CanvasRenderingContext2D, across: F64, down: F64, look: Int) {
  pen.begin_path()
  for step in 0..32 {
    angle = F64(step) * tau / 32.0
    lump = 1.02 + 0.04 * (3.0 * angle + F64(look)).sin()
    pen.line_to(angle.cos() * across * lump, angle.sin() * down * lump)
  }

  pen.close_path()
}

fn draw_veins(pen: CanvasRenderingContext2D, across: F64, look: Int) {
  pen.rotate(noise.unit(look, 0, 0) * pi)
  pen.stroke_style = "rgb(255 255 255 / 0.45)"
  for (y, width) in [(-0.8, 0.7), (0.8, 0.25)] {
    pen.line_width = width
    stroke_curve(pen, across + 1.0, y, 2.5)
  }
}

fn stroke_curve(pen: CanvasRenderingContext2D, half_length: F64, y: F64, sag: F64) {
  pen.begin_path()
  pen.move_to(-half_length, y)
  pen.quadratic_curve_to(0, y + sag, half_length, y)
  pen.stroke()
}

// How far each knuckle is above the middle of the fingertip.
const knuckles = [20.0, 52.0, 96.0]

pub fn draw_finger(pen: CanvasRenderingContext2D, finger: Body) {
  pen.save()
  (across, down) = center_on(pen, finger)
  trace_finger(pen, across, down)
  skin = pen.create_linear_gradient(-across, 0, across, 0)
  for (at, color) in [(0.0, "#a8704f"), (0.3, "#dca57e"), (0.65, "#c68a64"), (1.0, "#81513d")] {
    skin.add_color_stop(at, color)
  }

  pen.fill_style = skin
  pen.fill()

  // The farther it is from the bed, the more the water tints it.
  haze = pen.create_linear_gradient(0, 0, 0, -110)
  haze.add_color_stop(0, "rgb(14 84 100 / 0)")
  haze.add_color_stop(1, "rgb(14 84 100 / 0.6)")
  pen.fill_style = haze
  pen.fill()
  draw_creases(pen)
  draw_nail(pen)
  pen.restore()
}

// The outline narrows a little between the knuckles.
fn trace_finger(pen: CanvasRenderingContext2D, across: F64, down: F64) {
  waist = across - 1.3
  pen.begin_path()
  pen.move_to(across + 0.6, -130)
  for knuckle in reverse knuckles {
    pen.quadratic_curve_to(waist, -knuckle - 15.0, across + 0.4, -knuckle)
  }

  pen.ellipse(0, 0, across, down, 0, 0, pi)
  for knuckle in knuckles {
    pen.quadratic_curve_to(-waist, -knuckle + 15.0, -across - 0.4, -knuckle)
  }

  pen.line_to(-across - 0.6, -130)
}

fn draw_creases(pen: CanvasRenderingContext2D) {
  pen.stroke_style = "rgb(96 54 40 / 0.35)"
  pen.line_width = 0.35
  pen.line_cap = :round
  for knuckle in knuckles {
    stroke_curve(pen, 4.5, -knuckle - 1.6, -1.8)
    stroke_curve(pen, 6.5, -knuckle, 0.5)
    stroke_curve(pen, 5.0, -knuckle + 1.7, 2.0)
  }
}

fn draw_nail(pen: CanvasRenderingContext2D) {
  nail = pen.create_linear_gradient(0, -7, 0, 10)
  for (at, color) in [(0.0, "#f3d9c8"), (0.3, "#e7b2a0"), (0.84, "#e2a594"), (0.9, "#f8ecdd")] {
    nail.add_color_stop(at, color)
  }

  pen.begin_path()
  pen.round_rect(-6.3, -7, 12.6, 17, 5.8)
  pen.fill_style = nail
  pen.fill()
  pen.stroke()
  pen.begin_path()
  pen.ellipse(-2.8, 1, 0.9, 4.5, 0, 0, tau)
  pen.fill_style = "rgb(255 255 255 / 0.3)"
  pen.fill()
}
