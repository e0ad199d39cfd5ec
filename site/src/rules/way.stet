// What it means for the water to have a way up. None of this runs: it gives claims their words.
import ./patch { Patches, patch_rows }

// The column and row of each stop on a way from the bottom of the bed to the top.
pub spec data Stop { x: Int, y: Int }

// Each stop is at most one step from the last, up, down or sideways, and never diagonally.
pub spec fn is_unbroken(way: [Stop]) -> Bool {
  every i in 1..way.size {
    (way[i].x - way[i - 1].x).abs() + (way[i].y - way[i - 1].y).abs() <= 1
  }
}

pub spec fn is_open(patches: Patches, stop: Stop) -> Bool {
  0 <= stop.x < patches.size and 0 <= stop.y < patch_rows and not patches[stop.x][stop.y].is_blocked
}

// Whether these patches are open, and lead from the bottom row to the top one.
pub spec fn is_way_up(patches: Patches, way: [Stop]) -> Bool {
  way.size > 0
    and way[0].y == patch_rows - 1
    and way[way.size - 1].y == 0
    and is_unbroken(way)
    and every i in 0..way.size { is_open(patches, way[i]) }
}

pub spec fn is_sealed(patches: Patches) -> Bool {
  every way: List<Stop> { not is_way_up(patches, way) }
}
