// Finds out whether blocked patches reach from one wall of the bed to the other.
import ./flow { corner_rows }
import ./patch { Patches, patch_rows }
import ./sides { is_right_of_every_way }
import ./way { is_sealed }

// A yes or no for each corner of a patch, found as `corners[x][y]`.
pub type Corners = List<[Bool; corner_rows]>

// The corners that are on the right wall, or are joined to it by a chain of blocked patches.
pub fn joined_to_right_wall(patches: Patches) -> Corners {
  claim holds_together(result, patches)
  claim if result[0].has(true) { is_sealed(patches) }

  var joined = List.filled(patches.size + 1, [false; corner_rows])
  joined[patches.size] = [true; corner_rows]
  prove every y in 0..corner_rows { is_right_of_every_way(patches, patches.size, y) } by {
    sides.the_right_wall_is_right_of_every_way(patches, y)
  }

  while spread(edit joined, patches) {}

  prove every y in 0..corner_rows {
    if joined[0][y] { is_sealed(patches) }
  } by {
    sides.the_left_wall_is_right_of_no_way(patches, y)
  }

  joined
}

// Whether these are the whole right wall, and all or none of the corners of each blocked patch.
pub spec fn holds_together(joined: Corners, patches: Patches) -> Bool {
  joined.size == patches.size + 1
    and (every y in 0..corner_rows { joined[patches.size][y] })
    and every x in 0..patches.size {
      every y in 0..patch_rows {
        not (patches[x][y].is_blocked and is_partly_joined(joined, x, y))
      }
    }
}

spec fn are_right_of_every_way(joined: Corners, patches: Patches) -> Bool {
  joined.size == patches.size + 1 and every x in 0..joined.size {
    every y in 0..corner_rows {
      if joined[x][y] { is_right_of_every_way(patches, x, y) } else { x < patches.size }
    }
  }
}

// Returns whether it joined any more corners.
fn spread(edit joined: Corners, patches: Patches) -> Bool {
  proved require are_right_of_every_way(joined, patches)
  claim are_right_of_every_way(joined, patches)
  claim result or holds_together(joined, patches)

  var has_spread = false
  for x in reverse 0..patches.size {
    for y in 0..patch_rows {
      if patches[x][y].is_blocked and is_partly_joined(joined, x, y) {
        proof sides.a_blocked_patch_is_all_on_one_side(patches, x, y)
        join_corners(edit joined, x, y)
        has_spread = true
      }
    }
  }

  has_spread
}

fn is_partly_joined(joined: Corners, x: Int, y: Int) -> Bool {
  first = joined[x][y]
  joined[x + 1][y] != first or joined[x][y + 1] != first or joined[x + 1][y + 1] != first
}

fn join_corners(edit joined: Corners, x: Int, y: Int) {
  for column in x..x + 2 {
    joined[column][y] = true
    joined[column][y + 1] = true
  }
}
