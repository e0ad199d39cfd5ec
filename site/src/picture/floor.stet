// Paints the floor of the pool, which stretches away behind the cut. Only the cut is simulated. A
// crater is round, so the rest of it is drawn by turning the cut's surface about its vent.
import ../rules/bed { rows }
import ../world/noise
import ../world/terrain
import ./pixels { Pixels, hex }
import ./relief { Ground, Relief }

pub const untouched = Ground { level: F64(terrain.sand_top), color: hex(0xe2b36c) }

// How many cells the floor goes back, and how many rows each one raises it in the picture.
const distance = 84
const tilt = 0.46

// This is half as sharp as the cut, which is quicker, and makes it look a little out of focus.
const pixels_per_cell = 2

const crater_radius = 41.0
const shadow = hex(0x9c6136)
const haze = hex(0x22989a)

pub fn paint(relief: Relief, columns: Size, ticks: Int) -> Pixels {
  var pixels = Pixels(columns * pixels_per_cell, rows * pixels_per_cell)
  for left in 0..pixels.width { paint_strip(edit pixels, relief, left, F64(ticks)) }
  pixels
}

// Works from the front to the back, and paints only what shows over the ground before it.
fn paint_strip(edit pixels: Pixels, relief: Relief, left: Int, time: F64) {
  x = F64(left) / F64(pixels_per_cell)
  var nearer = relief.at(x)
  var skyline = row_of(nearer.level + 2.0)
  paint_apron(edit pixels, left, skyline, nearer)
  for step in 0..distance {
    back = F64(step)
    ground = ground_at(relief, x, back)
    top = row_of(ground.level - back * tilt)
    if top < skyline {
      steepness = noise.ease((nearer.level - ground.level) * 1.7)
      speckle = noise.unit(left, step, 0) - 0.5
      light = 0.93 + 0.2 * speckle + 0.24 * (1.0 - steepness) * sunlight(x, back, time)
      far = back / F64(distance)
      lit = (ground.color * light).toward(shadow, 0.36 * steepness)
      color = lit.toward(haze, 0.95 * noise.ease(1.15 * far - 0.1))
      pixels.fill(left, top, 1, skyline - top, color.packed(opacity: 2.6 * (1.0 - far)))
      skyline = top
    }

    nearer = ground
  }
}

// Behind a boiling vent the floor's front edge would show, so it fades out downward.
fn paint_apron(edit pixels: Pixels, left: Int, top: Int, ground: Ground) {
  color = (ground.color * 0.65).toward(haze, 0.2)
  for row in 0..16 {
    pixels.fill(left, top + row, 1, 1, color.packed(opacity: 1.0 - F64(row) / 16.0))
  }
}

fn row_of(level: F64) -> Int { (level * F64(pixels_per_cell)).to_int_clamped() }

fn ground_at(relief: Relief, x: F64, back: F64) -> Ground {
  ripple = 0.55 * swing(back / 9.0 + x / 70.0 + 0.3 * swing(x / 53.0 + back / 61.0))
  var ground = Ground { ..untouched, level: untouched.level + ripple }
  for crater in relief.craters {
    across = x - crater.x
    if across.abs() > crater_radius or back > crater_radius { continue }
    radius = (across * across + back * back).sqrt() + 0.001
    (left, right) = (relief.at(crater.x - radius), relief.at(crater.x + radius))
    turned = left.toward(right, 0.5 + 0.5 * across / radius)
    ground = ground.toward(turned, crater.growth * noise.ease((crater_radius - radius) / 15.0))
  }

  if back < 6.0 { relief.at(x).toward(ground, back / 6.0) } else { ground }
}

// The net of bright lines that a rippling surface throws on the floor, from 0 to 1.
fn sunlight(x: F64, back: F64, time: F64) -> F64 {
  first = swing(x / 37.0 + time / 420.0 + 0.22 * swing(back / 29.0 + time / 310.0))
  second = swing(back / 23.0 - time / 510.0 + 0.25 * swing(x / 43.0 - time / 370.0))
  third = swing((x + back) / 31.0 + time / 280.0)
  line = max(1.0 - (first + second + 0.7 * third).abs() * 1.3, 0.0)
  line * line
}

// A cheap likeness of a sine, which repeats at each whole number.
fn swing(turns: F64) -> F64 {
  part = 2.0 * (turns - turns.floor()) - 1.0
  4.0 * part * (1.0 - part.abs())
}
