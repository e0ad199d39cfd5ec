// How much water crosses each side of each patch.
//
// This file keeps the third rule, that water never passes through anything solid, and that blocked
// flow takes the remaining paths.
//
// The flow is stored as a stream function: each corner of a patch has a whole number, which is how
// much water is rising to the left of it. What crosses a side is the difference between its two
// ends. So no choice of numbers can lose any water, and a patch is watertight if its corners agree.
import ./barrier { Corners }
import ./patch { Patches, patch_rows }
import ./way { is_sealed }

pub const corner_rows = patch_rows + 1

pub type Stream = List<[Int; corner_rows]>

pub type Flow { stream: Stream, pub readonly total: Int }
  claim spans(@stream, @total)

// Whether the stream runs from nothing at the left wall to `total` at the right.
fn spans(stream: Stream, total: Int) -> Bool {
  stream.size > 0 and stream[0].all(n => n == 0) and stream[stream.size - 1].all(n => n == total)
}

pub fn Flow.still(columns: Size) -> Flow {
  claim result.total == 0

  Flow { stream: List.filled(columns + 1, [0; corner_rows]), total: 0 }
}

pub fn Flow.columns(self) -> Int { @stream.size - 1 }

// What rises through the top of the patch at x and y.
pub fn Flow.up(self, x: Int, y: Int) -> Int { @stream[x + 1][y] - @stream[x][y] }

// What goes rightward through the left side of the patch at x and y.
pub fn Flow.right(self, x: Int, y: Int) -> Int { @stream[x][y + 1] - @stream[x][y] }

// The upward flow at the middle of a patch.
pub fn Flow.upflow(self, x: Int, y: Int) -> Int {
  claim 0 <= @up(x, y) + @up(x, y + 1) - 2 * result <= 1

  (@up(x, y) + @up(x, y + 1)).floor_div(2)
}

pub spec fn Flow.is_still_at(self, x: Int, y: Int) -> Bool {
  @up(x, y) == 0 and @up(x, y + 1) == 0 and @right(x, y) == 0 and @right(x + 1, y) == 0
}

pub spec fn Flow.avoids(self, patches: Patches) -> Bool {
  every x in 0..patches.size {
    every y in 0..patch_rows {
      if patches[x][y].is_blocked { @is_still_at(x, y) }
    }
  }
}

// Makes a flow from a solver's proposal, whose rounding may have left a trickle through a stone.
// If stones reach from wall to wall, there's no path left, and the water stands still.
pub fn Flow.around(patches: Patches, take proposal: Stream, supply: Int) -> Flow {
  require proposal.size == patches.size + 1, supply >= 0
  claim result.columns() == patches.size
  claim result.avoids(patches)
  claim result.total == supply
    or (is_sealed(patches) and identical(result, Flow.still(patches.size)))

  joined = barrier.joined_to_right_wall(patches)
  if joined[0].has(true) { return Flow.still(patches.size) }
  pin_to_walls(edit proposal, joined, supply)
  while plug_leaks(edit proposal, patches) {
    invariant is_pinned(proposal, joined, supply)
  }

  Flow { stream: proposal, total: supply }
}

// Plugging a leak lowers corners. It can't lower the right wall if all that's joined to that has
// the whole supply already, or the left if no corner is below nothing.
spec fn is_pinned(stream: Stream, joined: Corners, supply: Int) -> Bool {
  stream.size == joined.size and every x in 0..stream.size {
    every y in 0..corner_rows {
      stream[x][y] >= 0
        and (if x == 0 { stream[x][y] == 0 })
        and if joined[x][y] { stream[x][y] == supply }
    }
  }
}

fn pin_to_walls(edit stream: Stream, joined: Corners, supply: Int) {
  proved require stream.size == joined.size, joined.size > 0, not joined[0].has(true), supply >= 0
  claim is_pinned(stream, joined, supply)

  for x in 0..stream.size {
    for y in 0..corner_rows {
      stream[x][y] = if joined[x][y] { supply } else if x == 0 { 0 } else { max(stream[x][y], 0) }
    }
  }
}

// Returns whether it found a leak. Plugging one can open another in the next patch, but corners
// only ever drop to a value that's already there, so repeating this comes to an end.
fn plug_leaks(edit stream: Stream, patches: Patches) -> Bool {
  proved require stream.size == patches.size + 1
  claim stream.size == old stream.size
  claim result or every x in 0..patches.size {
    every y in 0..patch_rows { not is_leaking(stream, patches, x, y) }
  }

  claim stays_pinned(old stream, stream, patches)

  var found_leak = false
  for x in 0..patches.size {
    invariant stays_pinned(old stream, stream, patches)

    for y in 0..patch_rows {
      if is_leaking(stream, patches, x, y) {
        level_corners(edit stream, x, y)
        found_leak = true
      }
    }
  }

  found_leak
}

spec fn stays_pinned(before: Stream, after: Stream, patches: Patches) -> Bool {
  every joined: Corners {
    every supply: Int {
      if barrier.holds_together(joined, patches) and is_pinned(before, joined, supply) {
        is_pinned(after, joined, supply)
      }
    }
  }
}

fn is_leaking(stream: Stream, patches: Patches, x: Int, y: Int) -> Bool {
  first = stream[x][y]
  patches[x][y].is_blocked
    and (stream[x + 1][y] != first or stream[x][y + 1] != first or stream[x + 1][y + 1] != first)
}

fn level_corners(edit stream: Stream, x: Int, y: Int) {
  lowest = min(min(stream[x][y], stream[x][y + 1]), min(stream[x + 1][y], stream[x + 1][y + 1]))
  for column in x..x + 2 {
    stream[column][y] = lowest
    stream[column][y + 1] = lowest
  }
}

pub proof fn all_that_enters_a_patch_leaves_it(flow: Flow, x: Int, y: Int) {
  require 0 <= x < flow.columns(), 0 <= y < patch_rows
  claim flow.up(x, y + 1) + flow.right(x, y) == flow.up(x, y) + flow.right(x + 1, y)
}

pub proof fn nothing_crosses_the_walls(flow: Flow, y: Int) {
  require 0 <= y < patch_rows
  claim flow.right(0, y) == 0 and flow.right(flow.columns(), y) == 0
}

// Blocked patches carry nothing, so this says that the open ones carry it all.
pub proof fn the_whole_flow_passes_every_depth(flow: Flow, y: Int) {
  require 0 <= y <= patch_rows
  claim flow.rising_left_of(flow.columns(), y) == flow.total

  differences_add_up(flow, flow.columns(), y)
}

spec fn Flow.rising_left_of(self, corner: Int, y: Int) -> Int {
  range_list(0, corner).sum(x => @stream[x + 1][y] - @stream[x][y])
}

proof fn differences_add_up(flow: Flow, corner: Int, y: Int) {
  require 0 <= corner <= flow.columns(), 0 <= y <= patch_rows
  claim flow.rising_left_of(corner, y) == flow.stream[corner][y]

  if corner > 0 { differences_add_up(flow, corner - 1, y) }
}
