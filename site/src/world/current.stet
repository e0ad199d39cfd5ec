// The water's velocity at any point, in cells a tick.
import ../rules/flow { Flow }
import ../rules/patch { patch_side }
import ../rules/vector { Vector }
import ./noise

// The speed of one unit of flow. A grain sinks through still water at this times its weight.
pub const speed_of_flow = 1.0 / 500.0

// Blends what crosses the sides of the point's patch, so that it never leads into a blocked one.
pub fn steady(flow: Flow, point: Vector) -> Vector {
  at = point / F64(patch_side)
  (x, y) = (at.x.to_int_clamped(), at.y.to_int_clamped())
  right = blend(flow.right(x, y), flow.right(x + 1, y), at.x - F64(x))
  up = blend(flow.up(x, y), flow.up(x, y + 1), at.y - F64(y))
  Vector { x: right, y: -up } * speed_of_flow
}

fn blend(from: Int, to: Int, part: F64) -> F64 { F64(from) + F64(to - from) * part }

// Adds the eddies and spurts that make the sand dance. They're as strong as the water is fast. A
// jet is steadier, or else its height would go by the luck of the spurts, and not by its pressure.
pub fn churning(flow: Flow, point: Vector, ticks: Int, is_in_jet: Bool = false) -> Vector {
  velocity = steady(flow, point)
  time = F64(ticks)
  first = (point.x * 0.21 + point.y * 0.27 + time * 0.13).sin()
  second = (point.x * 0.33 - point.y * 0.19 - time * 0.083).sin()
  eddy = Vector { x: 0.8 * first + 0.5 * second, y: -0.6 * first + 0.85 * second }
  spurt = noise.hills(point.x / 7.0, point.y / 40.0 + time / 36.0, 0)
  fitfulness = if is_in_jet { 0.2 } else { 1.5 }
  velocity * (1.0 + fitfulness * spurt) + eddy * (0.6 * velocity.length())
}
