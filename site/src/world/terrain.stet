// Lays down a fresh bed: cracked bedrock, under wavy layers of mixed sand.
import ../rules/bed { Bed, Cell, Spot }
import ../rules/grain { Grade, Grain }
import ../rules/patch { patch_side }
import ../rules/vector { Vector }
import ./noise

// A narrow window gets fewer cracks, and so a narrower bed.
pub type CrackCount = Int where 1 <= it <= 5

pub const columns_per_crack = 64
pub const sand_top = 86
pub const crack_top = 144

// The column at the middle of a crack. It's on the line between two patches, so both are open.
pub fn crack_x(crack: Int) -> Int {
  crack * columns_per_crack + columns_per_crack / 2 + [2, 0, -1, 0, -2][crack] * patch_side
}

pub fn lay_bed(cracks: CrackCount, seed: Int) -> Bed {
  Bed(cracks * columns_per_crack, spot => cell_at(spot, seed))
}

fn cell_at(spot: Spot, seed: Int) -> Cell {
  if depth_in_rock(spot.middle()) > 0.0 { return :solid }
  depth = F64(spot.y - sand_top) + 3.0 * noise.wave(F64(spot.x) / 34.0, seed)
  if depth < 0.0 { return :water }
  shade = u8.wrap(noise.hash(spot.x, spot.y, seed + 1))
  :sand(Grain { grade: grade_at(spot, depth, seed), shade })
}

// How far inside the bedrock a point is, which is negative outside it. The rock is the same in
// every bed. It dips toward each crack, whose walls are ragged.
pub fn depth_in_rock(point: Vector) -> F64 {
  crack = point.x.to_int_clamped() / columns_per_crack
  across = point.x - F64(crack_x(crack))
  rise = min(across.abs() * 0.4, 6.0) + 2.5 * noise.wave(point.x / 9.0, 1)
  half_width = 5.6 + 1.5 * noise.wave(point.y / 4.0, crack * 2 + Int(across > 0.0))
  min(point.y + rise - F64(crack_top + 1), across.abs() - half_width)
}

// Each layer is mostly of one size, from the top down.
const layers: [Grade; 10] = [
  :medium, :fine, :medium, :coarse, :medium, :fine, :grit, :coarse, :medium, :fine,
]

const layer_thickness = 6.5
const purity = 0.74

fn grade_at(spot: Spot, depth: F64, seed: Int) -> Grade {
  x = F64(spot.x)
  folding = min(depth / 5.0, 4.5) * noise.wave(x / 47.0 + depth / 60.0, seed + 2)
  blur = 2.0 * noise.unit(spot.x, spot.y, seed + 3)
  layer = ((depth + folding + blur) / layer_thickness).to_int_clamped(0, layers.size - 1)
  if noise.unit(spot.x, spot.y, seed + 4) < purity { return layers[layer] }
  layers[noise.hash(spot.x, spot.y, seed + 5) % layers.size]
}
