// The water sees the bed as square patches of a few cells each.
//
// This file keeps the second rule, that a patch loosens only when the upward flow is enough for the
// grains that it holds.
import ./bed { Bed, Spot, rows }
import ./grain { Grade }

pub const patch_side = 4
pub const patch_area = patch_side * patch_side
pub const patch_rows = rows / patch_side

// A single solid cell blocks its whole patch, so that water can't cut the corner of a stone.
pub data Patch { grains: Int = 0, weight: Int = 0, is_blocked: Bool = false }

// A patch is found as `patches[x][y]`.
pub type Patches = List<[Patch; patch_rows]>

pub const fully_loose = 12
pub type Looseness = Int where 0 <= it <= fully_loose

// The cells of the patch at x and y are numbered column by column.
pub fn cell_of(x: Int, y: Int, number: Int) -> Spot {
  Spot { x: x * patch_side + number / patch_side, y: y * patch_side + number % patch_side }
}

// Whether `patch` is a true account of the first `cells` cells of the patch at x and y.
pub spec fn describes(patch: Patch, bed: Bed, x: Int, y: Int, cells: Int) -> Bool {
  numbers = range_list(0, cells)
  patch.grains == numbers.count(n => bed.grain(cell_of(x, y, n)) is not none)
    and patch.weight == numbers.sum(n => bed.grain(cell_of(x, y, n))?.grade.weight else 0)
    and patch.is_blocked == any n in 0..cells { bed.is_solid(cell_of(x, y, n)) }
}

fn patch_at(bed: Bed, x: Int, y: Int) -> Patch {
  claim describes(result, bed, x, y, patch_area)

  var patch = Patch {}
  for number in 0..patch_area {
    invariant describes(patch, bed, x, y, number)

    spot = cell_of(x, y, number)
    if bed.is_solid(spot) { patch.is_blocked = true }
    if bed.grain(spot) is some(grain) {
      patch.grains += 1
      patch.weight += grain.grade.weight
    }
  }

  patch
}

pub spec fn is_survey_of(patches: Patches, bed: Bed) -> Bool {
  patches.size == bed.columns / patch_side and every x in 0..patches.size {
    every y in 0..patch_rows { describes(patches[x][y], bed, x, y, patch_area) }
  }
}

// No cell is left out of the survey.
pub proof fn a_solid_cell_blocks_its_patch(patches: Patches, bed: Bed, spot: Spot) {
  require is_survey_of(patches, bed)
  require 0 <= spot.x < patches.size * patch_side, 0 <= spot.y < rows
  claim if bed.is_solid(spot) { patches[spot.x / patch_side][spot.y / patch_side].is_blocked }
}

pub proof fn a_blocked_patch_has_a_solid_cell(patches: Patches, bed: Bed, x: Int, y: Int) {
  require is_survey_of(patches, bed), 0 <= x < patches.size, 0 <= y < patch_rows
  claim if patches[x][y].is_blocked {
    any n in 0..patch_area { bed.is_solid(cell_of(x, y, n)) }
  }
}

pub fn survey(bed: Bed) -> Patches {
  claim is_survey_of(result, bed)

  var patches = List.filled(bed.columns / patch_side, [Patch {}; patch_rows])
  for x in 0..patches.size {
    for y in 0..patch_rows { patches[x][y] = patch_at(bed, x, y) }
  }

  patches
}

// The least upward flow that carries this patch's grains. Open water counts as if it held the
// finest sand, so that still water is never loose.
pub fn Patch.flow_needed(self) -> Int {
  if @grains <= 0 { Grade.fine.weight } else { max(@weight.ceil_div(@grains), 1) }
}

// The flow lifts each grain alike, and the lifts together have to bear the whole weight.
pub spec fn Patch.is_carried_by(self, upflow: Int) -> Bool {
  upflow > 0 and (@grains <= 0 or upflow * @grains >= @weight)
}

// Sand takes a moment to open up and a moment to settle, so looseness moves one step at a time.
pub fn Patch.next_looseness(self, looseness: Looseness, upflow: Int) -> Looseness {
  spec is_carried = @is_carried_by(upflow)
  claim if result > looseness { is_carried }
  claim if @grains > 0 and not @is_blocked {
    result == if is_carried { min(looseness + 1, fully_loose) } else { max(looseness - 1, 0) }
  }

  // Whatever a patch holds, still or sinking water leaves it firmer, until it's quite firm.
  claim if upflow <= 0 { result < looseness or result == 0 }

  if @is_blocked { return 0 }
  if upflow >= @flow_needed() { min(looseness + 1, fully_loose) } else { max(looseness - 1, 0) }
}
