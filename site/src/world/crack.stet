// The cracks in the bedrock, through which all the water enters.
import ../rules/flow { Flow }
import ../rules/patch { patch_rows, patch_side }
import ./terrain { columns_per_crack }

pub const patches_per_crack = columns_per_crack / patch_side

// The second and fourth cracks are the freest, so theirs are the first vents to open.
const calm_resistances = [7.0, 1.0, 5.0, 1.0, 7.0]

// A crack chokes on much more water than this. So when one vent is covered, those that are open
// can't take all of its water, and the rest has to break through somewhere new.
const capacity = 1340.0

pub fn intake(flow: Flow, crack: Int) -> Int {
  var total = 0
  first = crack * patches_per_crack
  for x in first..min(first + patches_per_crack, flow.columns()) { total += flow.up(x, patch_rows) }
  total
}

// It follows the flow only gradually, or the two would swing against each other.
pub fn next_resistance(resistance: F64, taken: Int, crack: Int) -> F64 {
  choking = min((F64(taken) / capacity).powi(8), 60.0)
  resistance + 0.08 * (calm_resistances[crack] + choking - resistance)
}
