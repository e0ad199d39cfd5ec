// Weightless specks that ride with the water, so that its paths can be seen.
import random { Rng }
import ../rules/bed { rows }
import ../rules/flow { Flow }
import ../rules/patch { patch_rows, patch_side }
import ../rules/vector { Vector }
import ./current
import ./water { Water }

const lifetime = 520
const trail_points = 7
const trail_step = 1.2

// On average, one mote enters in each tick for this much flow.
const flow_per_mote = 11000.0

type Mote { at: Vector, age: Int = 0 }

pub type Motes { motes: List<Mote> = [], rng: Rng }

pub fn Motes.new(seed: Int) -> Motes { Motes { rng: random.new(seed) } }

pub fn Motes.drift(edit self, water: Water) {
  for edit mote in @motes {
    mote.at += current.steady(water.flow, mote.at).limited_to(1.0)
    mote.age += 1
  }

  if @rng.float() * flow_per_mote < F64(water.flow.total) {
    @motes.push(Mote { at: entrance(water.flow, edit @rng) })
  }

  @motes.retain(mote => mote.age < lifetime and is_open(water, mote.at))
}

// A point on the bottom edge. Each is as likely as the flow through it is strong.
fn entrance(flow: Flow, edit rng: Rng) -> Vector {
  var rest = rng.below(flow.total), x = 0
  while rest >= flow.up(x, patch_rows) {
    rest -= flow.up(x, patch_rows)
    x += 1
  }

  Vector { x: (F64(x) + rng.float()) * F64(patch_side), y: F64(rows) - 0.1 }
}

fn is_open(water: Water, point: Vector) -> Bool {
  x = (point.x / F64(patch_side)).floor().to_int_clamped()
  y = (point.y / F64(patch_side)).floor().to_int_clamped()
  0 <= x < water.patches.size and 0 <= y < patch_rows and not water.patches[x][y].is_blocked
}

// A short line upstream from each mote. One in still water has none.
pub fn Motes.trails(self, water: Water) -> List<List<Vector>> {
  @motes.map(mote => trail_from(mote.at, water)).filter(trail => trail.size > 1)
}

fn trail_from(start: Vector, water: Water) -> List<Vector> {
  var trail = List<Vector>(), point = start
  while trail.size < trail_points and is_open(water, point) {
    trail.push(point)
    velocity = current.steady(water.flow, point)
    if velocity == Vector {} { break }
    point -= (velocity * 14.0).limited_to(trail_step)
  }

  trail
}
