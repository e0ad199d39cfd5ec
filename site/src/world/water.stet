// The water in the bed, and how far it has loosened each patch. Loose sand lets more water through,
// which loosens the sand above it, and so a vent digs its own way up.
import ../rules/bed { Bed, Spot, rows }
import ../rules/flow { Flow }
import ../rules/grain { Grade }
import ../rules/patch { Looseness, Patch, Patches, fully_loose, patch_area, patch_rows, patch_side }
import ../rules/way { is_sealed }
import ./crack { patches_per_crack }
import ./seepage { Jet, Resistance, extra_flow, flow_of }
import ./terrain

// Sand that's this loose behaves as a liquid.
pub const loose_enough = fully_loose / 2

// These are relative to loose sand.
const firm_resistance = 40.0
const pressed_resistance = 200.0

// How far boiling sand opens the pores beside it, and the upward flow that it takes to do that.
const scouring = 0.82
const scouring_flow = 330

// A jet keeps going the way that it's pointed, so open water resists spreading more than rising.
const open_water = Resistance { upward: 0.1, sideways: 1.2 }

// What acts on the bed: the usual supply and any bursts from below, and the middle of each
// fingertip from above.
pub data Forces { supply: Int, jets: List<Jet> = [], presses: List<Spot> = [] }

// A finger packs down the sand beneath it, as far as the bedrock and this far to each side.
const press_reach = 18

pub fn Forces.is_pressed(self, x: Int, y: Int) -> Bool {
  // A press reaches no patch that's wholly above it, or more than 18 cells to one side.
  claim if result {
    any press in @presses {
      (y + 1) * patch_side > press.y
        and x * patch_side <= press.x + 18
        and (x + 1) * patch_side > press.x - 18
    }
  }

  // A finger's packing gives way to a jet that comes up under it.
  @presses.any(press => reaches(press, x, y) and not @jets.any(jet => is_above(press, jet.crack)))
}

pub fn Forces.covers(self, crack: Int) -> Bool { @presses.any(press => is_above(press, crack)) }

fn is_above(press: Spot, crack: Int) -> Bool {
  reaches(press, terrain.crack_x(crack) / patch_side, terrain.crack_top / patch_side)
}

fn reaches(press: Spot, x: Int, y: Int) -> Bool {
  middle = Spot { x: x * patch_side + patch_side / 2, y: y * patch_side + patch_side / 2 }
  (middle.x - press.x).abs() <= press_reach and middle.y >= press.y
}

pub type Loosenesses = List<[Looseness; patch_rows]>

pub type Water {
  pub readonly patches: Patches,
  pub readonly flow: Flow,
  pub readonly looseness: Loosenesses,
  pub readonly forces: Forces = Forces { supply: 0 },
  crack_resistances: List<F64>,
}
  claim @looseness.size == @patches.size and @flow.columns() == @patches.size
  claim @flow.avoids(@patches)
  claim @flow.total == @forces.supply + extra_flow(@forces.jets)
    or (@flow.total == 0 and is_sealed(@patches))

pub fn Water.new(bed: Bed) -> Water {
  claim every column in result.looseness { column.all(looseness => looseness == 0) }

  patches = patch.survey(bed)
  firm: [Looseness; patch_rows] = [0; patch_rows]
  Water {
    flow: Flow.still(patches.size),
    looseness: List.filled(patches.size, firm),
    crack_resistances: List.filled(patches.size.ceil_div(patches_per_crack), 1.0),
    patches,
  }
}

// Whether no water crosses any side of any patch that has a solid cell in it.
pub spec fn Water.is_kept_out_of(self, bed: Bed) -> Bool {
  every x in 0..bed.columns / patch_side * patch_side {
    every y in 0..rows {
      if bed.is_solid(Spot { x, y }) { @flow.is_still_at(x / patch_side, y / patch_side) }
    }
  }
}

// Whether every solid cell is in a patch that the route goes around.
pub fn Water.avoids_solids(self, bed: Bed) -> Bool {
  claim if result { @is_kept_out_of(bed) }

  for x in 0..bed.columns {
    for y in 0..rows {
      if bed.is_solid(Spot { x, y }) and not @patches[x / patch_side][y / patch_side].is_blocked {
        return false
      }
    }
  }

  true
}

// Whether each patch that's looser than it was has enough upward flow to carry the grains in it.
pub spec fn Water.has_loosened_fairly(self, before: Loosenesses, bed: Bed) -> Bool {
  identical(@looseness, before)
    or (patch.is_survey_of(@patches, bed) and is_fair(@looseness, before, @patches, @flow))
}

spec fn is_fair(after: Loosenesses, before: Loosenesses, patches: Patches, flow: Flow) -> Bool {
  after.size == patches.size and before.size == patches.size and every x in 0..patches.size {
    every y in 0..patch_rows {
      if after[x][y] > before[x][y] { patches[x][y].is_carried_by(flow.upflow(x, y)) }
    }
  }
}

// Whether each patch that the flow can't carry has settled, and each patch of sand that it can
// carry has loosened by a step, unless that has a solid in it or is packed down by a finger.
pub spec fn Water.is_a_step_on(self, before: Loosenesses, after: Loosenesses) -> Bool {
  after.size == @patches.size and before.size == @patches.size and every x in 0..@patches.size {
    every y in 0..patch_rows {
      here = @patches[x][y]
      if not here.is_carried_by(@flow.upflow(x, y)) {
        after[x][y] <= max(before[x][y] - 1, 0)
      } else if here.grains > 0 and not here.is_blocked and not @forces.is_pressed(x, y) {
        after[x][y] == min(before[x][y] + 1, fully_loose)
      }
    }
  }
}

// Finds the route again, as it must whenever something solid has moved.
pub fn Water.reroute(edit self, bed: Bed, forces: Forces) {
  require bed.columns / patch_side == @patches.size
  claim @is_kept_out_of(bed)
  claim patch.is_survey_of(@patches, bed) and @forces == forces
  claim identical(@looseness, old @looseness)

  patches = patch.survey(bed)
  @flow = seepage.route(
    patches,
    forces.supply,
    (x, y) => @resistance(patches[x][y], forces, x, y),
    jets: forces.jets,
  )
  @patches = patches
  @forces = forces
  prove every x in 0..@patches.size * patch_side {
    every y in 0..rows {
      if bed.is_solid(Spot { x, y }) { @patches[x / patch_side][y / patch_side].is_blocked }
    }
  }
}

// Finds the route again, and then loosens or settles every patch by one step.
pub fn Water.seep(edit self, bed: Bed, forces: Forces) {
  claim @is_kept_out_of(bed)
  claim patch.is_survey_of(@patches, bed) and @forces == forces
  claim @has_loosened_fairly(old @looseness, bed)
  claim @is_a_step_on(old @looseness, @looseness)

  for i in 0..@crack_resistances.size {
    // A burst forces its way through, so only the usual supply can choke a crack.
    usual = crack.intake(@flow, i) - flow_of(@forces.jets.filter(jet => jet.crack == i))
    @crack_resistances[i] = crack.next_resistance(@crack_resistances[i], max(usual, 0), i)
  }

  @reroute(bed, forces)
  @looseness = @next_looseness()
}

fn Water.next_looseness(self) -> Loosenesses {
  claim is_fair(result, @looseness, @patches, @flow)
  claim @is_a_step_on(@looseness, result)

  var next = @looseness
  for x in 0..@patches.size {
    for y in 0..patch_rows {
      lift = if @forces.is_pressed(x, y) { 0 } else { @flow.upflow(x, y) }
      next[x][y] = @patches[x][y].next_looseness(@looseness[x][y], lift)
    }
  }

  next
}

pub fn Water.looseness_at(self, spot: Spot) -> Looseness {
  @looseness[spot.x / patch_side][spot.y / patch_side]
}

pub fn Water.is_loose(self, spot: Spot) -> Bool { @looseness_at(spot) >= loose_enough }

pub fn Water.is_in_jet(self, spot: Spot) -> Bool {
  @forces.jets.any(jet => jet.crack == spot.x / terrain.columns_per_crack)
}

pub fn Water.packing_at(self, spot: Spot) -> F64 {
  packing_of(@patches[spot.x / patch_side][spot.y / patch_side])
}

// How much more packed the sand is to the right of a spot than to its left.
pub fn Water.packing_slope(self, spot: Spot) -> F64 {
  (x, y) = (spot.x / patch_side, spot.y / patch_side)
  packing_of(@patches[min(x + 1, @patches.size - 1)][y]) - packing_of(@patches[max(x - 1, 0)][y])
}

// From 0 to 1. Boiling sand scours the pores of the patches beside it, which lets more water into
// them. They still only loosen if that's enough to carry them.
fn Water.firmness(self, x: Int, y: Int) -> F64 {
  beside = max(@boiling(x - 1, y), @boiling(x + 1, y))
  1.0 - max(F64(@looseness[x][y]), scouring * F64(beside)) / F64(fully_loose)
}

// Loose sand only boils if it has room to move, and the water is fast.
fn Water.boiling(self, x: Int, y: Int) -> Looseness {
  if not (0 <= x < @patches.size) or @patches[x][y].grains == patch_area { return 0 }
  if @flow.upflow(x, y) >= scouring_flow { @looseness[x][y] } else { 0 }
}

// The part of a patch that's sand.
fn packing_of(here: Patch) -> F64 { F64(here.grains) / F64(patch_area) }

fn Water.resistance(self, here: Patch, forces: Forces, x: Int, y: Int) -> Resistance {
  if here.grains > 0 and forces.is_pressed(x, y) { return Resistance.even(pressed_resistance) }
  if y * patch_side >= terrain.crack_top {
    return Resistance.even(@crack_resistances[x / patches_per_crack])
  }

  // Finer sand has narrower pores.
  firm = firm_resistance * F64(Grade.medium.weight) / F64(here.flow_needed())
  (firmness, packing) = (@firmness(x, y), packing_of(here))
  sand = 1.0 - firmness + firm * (firmness * packing).powi(2)

  // Firm sand is a little more open upward than sideways, which keeps a vent above its crack.
  Resistance {
    upward: open_water.upward + sand,
    sideways: open_water.sideways + sand * (1.0 + 1.5 * firmness),
  }
}
