// Paints the bedrock. It never moves, so this is done only once.
import ../rules/bed { rows }
import ../rules/vector { Vector }
import ../world/noise
import ../world/terrain
import ./pixels { Color, Pixels, hex, pixels_per_cell }

const slate = hex(0x3d4f58)

// At the bottom, the rock fades into the page around the canvas.
const page_color = hex(0x0a171c)

pub fn paint(columns: Size) -> Pixels {
  var pixels = Pixels(columns * pixels_per_cell, rows * pixels_per_cell)
  for y in (terrain.crack_top - 12) * pixels_per_cell..pixels.height {
    for x in 0..pixels.width {
      point = Vector { x: F64(x), y: F64(y) } / F64(pixels_per_cell)

      // The rock is drawn a little larger than its cells, to cover their square corners.
      depth = terrain.depth_in_rock(point) + 0.8
      if depth > 0.0 {
        pixels.fill(x, y, 1, 1, color_at(point, depth).packed(opacity: depth * 3.0))
      }
    }
  }

  pixels
}

fn color_at(point: Vector, depth: F64) -> Color {
  layer = point.y / 3.4 + 0.9 * noise.hills(point.x / 22.0, point.y / 9.0, 1)
  ledge = 0.22 * (0.5 - (layer - layer.floor()))
  speckle = 0.08 * noise.hills(point.x * 0.8, point.y * 1.9, 2)
  rim = 0.35 * (1.0 - noise.ease(depth / 1.6))
  (slate * (0.9 + ledge + speckle + rim)).toward(page_color, noise.ease((point.y - 138.0) / 24.0))
}
