// A way up splits the bed into a left side and a right, and no chain of blocked patches can get
// from one to the other. This proves that, by counting how often the way passes to the left of a
// corner.
import ./patch { Patches, patch_rows }
import ./way { Stop, is_sealed, is_way_up }

pub spec fn is_right_of_every_way(patches: Patches, x: Int, y: Int) -> Bool {
  opaque

  every way: List<Stop> {
    if is_way_up(patches, way) { passes(way, x, y) == 1 }
  }
}

pub proof fn the_right_wall_is_right_of_every_way(patches: Patches, y: Int) {
  claim is_right_of_every_way(patches, patches.size, y)

  prove every way: List<Stop> {
    if is_way_up(patches, way) { passes(way, patches.size, y) == 1 }
  } by {
    passes_at_walls(patches, way, way.size - 1, y)
  }
}

pub proof fn the_left_wall_is_right_of_no_way(patches: Patches, y: Int) {
  claim if is_right_of_every_way(patches, 0, y) { is_sealed(patches) }

  // No way passes to the left of the left wall, so there can't be any.
  prove every way: List<Stop> {
    if is_way_up(patches, way) { passes(way, 0, y) == 0 }
  } by {
    passes_at_walls(patches, way, way.size - 1, y)
  }
}

pub proof fn a_blocked_patch_is_all_on_one_side(patches: Patches, x: Int, y: Int) {
  require 0 <= x < patches.size, 0 <= y < patch_rows, patches[x][y].is_blocked

  spec side = is_right_of_every_way(patches, x, y)
  claim is_right_of_every_way(patches, x + 1, y) == side
  claim is_right_of_every_way(patches, x, y + 1) == side
  claim is_right_of_every_way(patches, x + 1, y + 1) == side

  prove every way: List<Stop> {
    if is_way_up(patches, way) {
      passes(way, x + 1, y) == passes(way, x, y)
        and passes(way, x, y + 1) == passes(way, x, y)
        and passes(way, x + 1, y + 1) == passes(way, x, y)
    }
  } by {
    passes_round_a_blocked_patch(patches, way, way.size - 1, x, y)
  }
}

// How often a way rises past the left of a corner, less how often it sinks past there. It comes in
// from below the bed, and goes out above it.
spec fn passes(way: [Stop], x: Int, y: Int) -> Int {
  require way.size > 0

  last = way.size - 1
  passes_until(way, last, x, y) + Int(way[last].x < x and way[last].y >= y)
}

spec fn passes_until(way: [Stop], i: Int, x: Int, y: Int) -> Int {
  require 0 <= i < way.size

  if i == 0 { return Int(way[0].x < x and way[0].y < y) }
  rise = Int(way[i].y < y) - Int(way[i - 1].y < y)
  passes_until(way, i - 1, x, y) + if way[i].x < x { rise } else { 0 }
}

proof fn passes_at_walls(patches: Patches, way: [Stop], i: Int, y: Int) {
  require is_way_up(patches, way), 0 <= i < way.size
  claim passes_until(way, i, 0, y) == 0
  claim passes_until(way, i, patches.size, y) == Int(way[i].y < y)

  if i > 0 { passes_at_walls(patches, way, i - 1, y) }
}

proof fn passes_round_a_blocked_patch(patches: Patches, way: [Stop], i: Int, x: Int, y: Int) {
  require is_way_up(patches, way), 0 <= i < way.size
  require 0 <= x < patches.size, 0 <= y < patch_rows, patches[x][y].is_blocked

  spec first = passes_until(way, i, x, y)
  spec is_alongside = way[i].x < x and way[i].y == y
  claim passes_until(way, i, x + 1, y) == first
  claim passes_until(way, i, x, y + 1) == first + Int(is_alongside)
  claim passes_until(way, i, x + 1, y + 1) == first + Int(is_alongside)

  if i > 0 { passes_round_a_blocked_patch(patches, way, i - 1, x, y) }
}
