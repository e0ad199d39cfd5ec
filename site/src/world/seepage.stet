// Finds the water's route: of all the ways to get the supply from the bottom of the bed to the top,
// the one that meets the least resistance. That's Darcy's law.
import ../rules/flow { Flow, Stream, corner_rows }
import ../rules/patch { Patches, patch_rows }
import ../rules/way { is_sealed }
import ./banded { Equations }
import ./crack { patches_per_crack }

// How hard it is to push water through a patch, in each direction.
pub data Resistance { upward: F64, sideways: F64 }

pub fn Resistance.even(amount: F64) -> Resistance {
  Resistance { upward: amount, sideways: amount }
}

// A burst's water, which comes up one crack on top of whatever share of the supply that has.
pub data Jet { crack: Int, flow: Size }

pub fn flow_of(jets: [Jet]) -> Int { jets.sum(jet => jet.flow) }

// This is the same sum for claims, where it can't overflow.
pub spec fn extra_flow(jets: [Jet]) -> Int { jets.sum(jet => jet.flow) }

const stone = Resistance.even(1e10)
const wall_stiffness = 1e14

// This holds a jet to its crack against any sand, but not against a stone.
const jet_stiffness = 1e7

// A jet is so fast that it drives straight up through any sand, and only a solid turns it aside.
const against_jet = Resistance { upward: 1.0, sideways: 100.0 }

pub fn route(
  patches: Patches,
  supply: Int,
  resistance_at: fn(Int, Int) -> Resistance,
  jets: [Jet] = [],
) -> Flow {
  claim result.columns() == patches.size
  claim result.avoids(patches)
  claim result.total == supply + extra_flow(jets) or (result.total == 0 and is_sealed(patches))

  var stream = List.filled(patches.size + 1, [0; corner_rows])
  add_answer(edit stream, network(patches, supply, resistance_at))
  if flow_of(jets) > 0 { add_answer(edit stream, jet_network(patches, jets)) }

  Flow.around(patches, stream, supply + flow_of(jets))
}

fn corner(x: Int, y: Int) -> Int { x * corner_rows + y }

// A side that resists the water draws its two corners together, so that little crosses it.
fn network(patches: Patches, supply: Int, resistance_at: fn(Int, Int) -> Resistance) -> Equations {
  columns = patches.size
  var equations = Equations((columns + 1) * corner_rows, corner_rows)
  for x in 0..columns {
    for y in 0..patch_rows {
      resistance = if patches[x][y].is_blocked { stone } else { resistance_at(x, y) }
      equations.link(corner(x, y), corner(x + 1, y), resistance.upward)
      equations.link(corner(x, y + 1), corner(x + 1, y + 1), resistance.upward)
      equations.link(corner(x, y), corner(x, y + 1), resistance.sideways)
      equations.link(corner(x + 1, y), corner(x + 1, y + 1), resistance.sideways)
    }
  }

  for y in 0..corner_rows {
    equations.anchor(corner(0, y), 0.0, wall_stiffness)
    equations.anchor(corner(columns, y), F64(supply), wall_stiffness)
  }

  equations
}

// The rock between two cracks is drawn to the flow of all the jets that are to its left.
fn jet_network(patches: Patches, jets: [Jet]) -> Equations {
  var equations = network(patches, flow_of(jets), (_, _) => against_jet)
  for x in patches_per_crack..patches.size by patches_per_crack {
    to_left = flow_of(jets.filter(jet => jet.crack < x / patches_per_crack))
    equations.anchor(corner(x, patch_rows), F64(to_left), jet_stiffness)
  }

  equations
}

fn add_answer(edit stream: Stream, take equations: Equations) {
  for i, value in banded.solve(equations) {
    stream[i / corner_rows][i % corner_rows] += value.round().to_int()
      else panic("every corner lies between the walls' values")
  }
}
