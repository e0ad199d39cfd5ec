// Finds the water's route: of all the ways to get the supply from the bottom of the bed to the top,
// the one that meets the least resistance. That's Darcy's law.
import ../rules/flow { Flow, Stream, corner_rows }
import ../rules/patch { Patches, patch_rows }
import ../rules/way { is_sealed }
import ./banded { Equations }

// How hard it is to push water through a patch, in each direction.
pub data Resistance { upward: F64, sideways: F64 }

pub fn Resistance.even(amount: F64) -> Resistance {
  Resistance { upward: amount, sideways: amount }
}

const stone = Resistance.even(1e10)
const wall_stiffness = 1e14

pub fn route(patches: Patches, supply: Int, resistance_at: fn(Int, Int) -> Resistance) -> Flow {
  claim result.columns() == patches.size
  claim result.avoids(patches)
  claim result.total == supply or is_sealed(patches)

  Flow.around(patches, propose(patches, supply, resistance_at), supply)
}

fn corner(x: Int, y: Int) -> Int { x * corner_rows + y }

// A side that resists the water draws its two corners together, so that little crosses it.
fn propose(patches: Patches, supply: Int, resistance_at: fn(Int, Int) -> Resistance) -> Stream {
  columns = patches.size
  var equations = Equations((columns + 1) * corner_rows, corner_rows)
  for x in 0..columns {
    for y in 0..patch_rows {
      resistance = if patches[x][y].is_blocked { stone } else { resistance_at(x, y) }
      equations.link(corner(x, y), corner(x + 1, y), resistance.upward)
      equations.link(corner(x, y + 1), corner(x + 1, y + 1), resistance.upward)
      equations.link(corner(x, y), corner(x, y + 1), resistance.sideways)
      equations.link(corner(x + 1, y), corner(x + 1, y + 1), resistance.sideways)
    }
  }

  for y in 0..corner_rows {
    equations.anchor(corner(0, y), 0.0, wall_stiffness)
    equations.anchor(corner(columns, y), F64(supply), wall_stiffness)
  }

  var stream = List.filled(columns + 1, [0; corner_rows])
  for i, value in banded.solve(equations) {
    stream[i / corner_rows][i % corner_rows] =
      value.round().to_int() else panic("every corner lies between the walls' values")
  }

  stream
}
