// How loose the sand looks. The water goes by square patches, which this blurs so that none shows.
import ../rules/patch { fully_loose, patch_rows, patch_side }
import ../rules/vector { Vector }
import ../world/water { Loosenesses }

// There's a value at the middle of each patch, from 0 for firm to 1 for loose.
pub type Softness { middles: List<[F64; patch_rows]> }

pub fn Softness.new(looseness: Loosenesses) -> Softness {
  var middles = List.filled(looseness.size, [0.0; patch_rows])
  for x in 0..looseness.size {
    for y in 0..patch_rows {
      var sum = 0
      for dx in -1..=1 {
        for dy in -1..=1 {
          near = looseness[(x + dx).clamp(0, looseness.size - 1)][(y + dy).clamp(0, patch_rows - 1)]
          sum += near * (2 - dx.abs()) * (2 - dy.abs())
        }
      }

      middles[x][y] = F64(sum) / F64(16 * fully_loose)
    }
  }

  Softness { middles }
}

// Blends the four middles that are round a point.
pub fn Softness.at(self, point: Vector) -> F64 {
  from_first = point / F64(patch_side) - Vector { x: 0.5, y: 0.5 }
  x = from_first.x.to_int_clamped(0, @middles.size - 2)
  y = from_first.y.to_int_clamped(0, patch_rows - 2)
  across = (from_first.x - F64(x)).clamp(0.0, 1.0)
  down = (from_first.y - F64(y)).clamp(0.0, 1.0)
  upper = @middles[x][y] + (@middles[x + 1][y] - @middles[x][y]) * across
  lower = @middles[x][y + 1] + (@middles[x + 1][y + 1] - @middles[x][y + 1]) * across
  upper + (lower - upper) * down
}

test "a loose column fades into the firm sand beside it and above it, with no step" {
  var looseness: Loosenesses = List.filled(9, [0; patch_rows])
  for y in 20..patch_rows { looseness[4][y] = fully_loose }
  softness = Softness(looseness)
  beside = List.filled_by(12, i => softness.at(Vector { x: 18.0 + F64(i), y: 120.0 }))
  above = List.filled_by(20, i => softness.at(Vector { x: 18.0, y: 90.0 - F64(i) }))
  for fade in [beside, above] {
    expect fade[0] == 0.5 and fade.last() == 0.0
    for i in 1..fade.size { expect 0.0 <= fade[i - 1] - fade[i] <= 0.07 }
  }
}
