// Finds out whether blocked patches reach from one wall of the bed to the other.
import ./flow { corner_rows }
import ./patch { Patches, patch_rows }

// A yes or no for each corner of a patch, found as `corners[x][y]`.
pub type Corners = List<[Bool; corner_rows]>

// The corners that are on the right wall, or are joined to it by a chain of blocked patches.
pub fn joined_to_right_wall(patches: Patches) -> Corners {
  var joined = List.filled(patches.size + 1, [false; corner_rows])
  joined[patches.size] = [true; corner_rows]
  while spread(edit joined, patches) {}
  joined
}

// Returns whether it joined any more corners.
fn spread(edit joined: Corners, patches: Patches) -> Bool {
  var has_spread = false
  for x in reverse 0..patches.size {
    for y in 0..patch_rows {
      if patches[x][y].is_blocked and is_partly_joined(joined, x, y) {
        join_corners(edit joined, x, y)
        has_spread = true
      }
    }
  }

  has_spread
}

fn is_partly_joined(joined: Corners, x: Int, y: Int) -> Bool {
  first = joined[x][y]
  joined[x + 1][y] != first or joined[x][y + 1] != first or joined[x + 1][y + 1] != first
}

fn join_corners(edit joined: Corners, x: Int, y: Int) {
  for column in x..x + 2 {
    joined[column][y] = true
    joined[column][y + 1] = true
  }
}
