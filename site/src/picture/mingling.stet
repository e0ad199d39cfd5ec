// Sand that's loose but has no room to boil, as over a sleeping crack, sorts itself within its own
// square patches. Drawn just where they lie, its grains would make a bar, so they're drawn mingled
// with their neighbors.
import ../rules/bed { Spot, rows }
import ../rules/grain { Grain }
import ../rules/patch { patch_area, patch_rows }
import ../world/noise
import ../world/water { Loosenesses, Water }
import ./softness { Softness }

// How many cells away a grain looks for another to trade places with.
const reach = 4

// How loose each patch has been since it was last full of sand. Its grains stay sorted when it
// settles, so they stay mingled too.
pub type Mingling { loosest: Loosenesses }

pub fn Mingling.new(water: Water) -> Mingling { Mingling { loosest: water.looseness } }

pub fn Mingling.follow(edit self, water: Water) {
  for x in 0..@loosest.size {
    for y in 0..patch_rows {
      is_full = water.patches[x][y].grains >= patch_area - 1
      @loosest[x][y] = if is_full { max(@loosest[x][y], water.looseness[x][y]) } else { 0 }
    }
  }
}

// Has some of the grains trade places. The same cells trade in every frame, so nothing flickers.
pub fn Mingling.mingle(self, edit grains: List<(Spot, Grain)>, columns: Size) {
  softness = Softness(@loosest)
  var numbers: List<i32?> = List.filled(columns * rows, none)
  for i, (spot, _) in grains { numbers[spot.x * rows + spot.y] = i32(i) }

  for i in 0..grains.size {
    spot = grains[i].0
    chance = 3.0 * softness.at(spot.middle())
    if chance == 0.0 or noise.unit(spot.x, spot.y, 0) >= chance { continue }
    other = spot.moved(offset(spot, 1), offset(spot, 2))
    if 0 <= other.x < columns
        and 0 <= other.y < rows
        and numbers[other.x * rows + other.y] is some(j) {
      (grains[i].1, grains[j].1) = (grains[j].1, grains[i].1)
    }
  }
}

fn offset(spot: Spot, seed: Int) -> Int {
  Int(noise.hash(spot.x, spot.y, seed)) % (2 * reach + 1) - reach
}
