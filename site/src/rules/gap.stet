// How wide a gap between stones has to be for the water to be sure of getting by. One solid cell
// blocks its whole patch, so a narrower gap may count as sealed. None of this runs.
import ./bed { Bed, Spot, rows }
import ./patch { Patches, cell_of, is_survey_of, patch_area, patch_side }
import ./way { Stop, is_open, is_sealed, is_unbroken, is_way_up }

// In cells. README.md gives this number, so it isn't worked out from the size of a patch.
pub const sure_gap = 7

// Whether a square that wide could slide from the bottom of the bed to the top, and meet no solid.
pub spec fn has_wide_way_up(bed: Bed) -> Bool {
  any corners: List<Stop> { is_wide_way_up(bed, corners) }
}

// Each of `corners` is the square's top left cell.
spec fn is_wide_way_up(bed: Bed, corners: [Stop]) -> Bool {
  corners.size > 0
    and corners[0].y == rows - sure_gap
    and corners[corners.size - 1].y == 0
    and is_unbroken(corners)
    and every i in 0..corners.size { has_room_at(bed, corners[i]) }
}

spec fn has_room_at(bed: Bed, corner: Stop) -> Bool {
  0 <= corner.x <= bed.columns - sure_gap
    and 0 <= corner.y <= rows - sure_gap
    and every cell: Spot {
      if is_in_square(cell, corner) { not bed.is_solid(cell) }
    }
}

spec fn is_in_square(cell: Spot, corner: Stop) -> Bool {
  corner.x <= cell.x < corner.x + sure_gap and corner.y <= cell.y < corner.y + sure_gap
}

pub proof fn a_wide_way_is_never_sealed(patches: Patches, bed: Bed) {
  claim if is_survey_of(patches, bed) and has_wide_way_up(bed) { not is_sealed(patches) }

  prove every corners: List<Stop> {
    if is_survey_of(patches, bed) and is_wide_way_up(bed, corners) { not is_sealed(patches) }
  } by {
    open_patches_follow_the_square(patches, bed, corners)
  }
}

// Wherever the square is, it covers the whole of this patch.
spec fn patch_within(corner: Stop) -> Stop {
  Stop { x: corner.x.ceil_div(patch_side), y: corner.y.ceil_div(patch_side) }
}

proof fn open_patches_follow_the_square(patches: Patches, bed: Bed, corners: List<Stop>) {
  require is_survey_of(patches, bed), is_wide_way_up(bed, corners)
  claim not is_sealed(patches)

  // The square always holds an open patch, which shifts by one at most as the square slides a cell.
  prove every i in 0..corners.size { is_open(patches, patch_within(corners[i])) } by {
    the_square_holds_an_open_patch(patches, bed, corners[i])
  }

  prove is_way_up(patches, corners.map(corner => patch_within(corner)))
}

proof fn the_square_holds_an_open_patch(patches: Patches, bed: Bed, corner: Stop) {
  require is_survey_of(patches, bed), has_room_at(bed, corner)
  claim is_open(patches, patch_within(corner))

  inside = patch_within(corner)
  patch.a_blocked_patch_has_a_solid_cell(patches, bed, inside.x, inside.y)
  prove every n in 0..patch_area { is_in_square(cell_of(inside.x, inside.y, n), corner) }
  prove every n in 0..patch_area { not bed.is_solid(cell_of(inside.x, inside.y, n)) }
}
