// The grains that a body would have to push aside.
import ../rules/bed { Bed, Spot }
import ../rules/patch { patch_rows, patch_side }
import ./water { Water, loose_enough }

pub data Obstacles { firm: Int, loose: Int }

pub fn obstacles_in(bed: Bed, water: Water, spots: [Spot]) -> Obstacles {
  sandy = spots.filter(spot => bed.grain(spot) is not none)
  loose = sandy.count(spot => is_undermined(water, spot))
  Obstacles { firm: sandy.size - loose, loose }
}

// A body shelters a crust of sand from the flow, which gives way if there's loose sand just under
// or beside it.
fn is_undermined(water: Water, spot: Spot) -> Bool {
  (column, row) = (spot.x / patch_side, spot.y / patch_side)
  var loose_patches = 0
  for x in max(column - 2, 0)..min(column + 3, water.patches.size) {
    for y in row..min(row + 5, patch_rows) {
      if water.looseness[x][y] >= loose_enough { loose_patches += 1 }
    }
  }

  // A stray patch or two isn't enough.
  loose_patches >= 3
}
