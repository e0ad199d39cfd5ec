import random
import ../rules/patch { Patch }

type Column = Int where 0 <= it < 5
type Row = Int where 0 <= it < 4

fn open_patches(columns: Size) -> Patches { List.filled(columns, [Patch {}; patch_rows]) }

test "a column that's three times as loose takes three times the water" {
  flow = route(open_patches(2), 400, (x, _) => Resistance.even(if x == 0 { 3.0 } else { 1.0 }))
  expect (flow.upflow(0, 20), flow.upflow(1, 20)) == (100, 300)
}

test "what a stone turns away is shared between the paths on either side" {
  var patches = open_patches(3)
  patches[1][20].is_blocked = true
  flow = route(patches, 300, (_, _) => Resistance.even(1.0))
  expect [0, 1, 2].map(x => flow.upflow(x, 20)) == [150, 0, 150]
  expect [0, 1, 2].map(x => flow.upflow(x, 2)) == [100, 100, 100]
}

// This is a plain flood fill from the bottom row.
fn has_way_up(patches: Patches) -> Bool {
  var seen = Set<(Int, Int)>()
  var waiting = List.filled_by(patches.size, x => (Int(x), patch_rows - 1))
  while waiting.pop() is some((x, y)) {
    if y < 0 { return true }
    if not (0 <= x < patches.size) or y >= patch_rows { continue }
    if patches[x][y].is_blocked or seen.has((x, y)) { continue }
    seen.add((x, y))
    waiting.extend([(x - 1, y), (x + 1, y), (x, y + 1), (x, y - 1)])
  }

  false
}

test "the whole supply gets through whenever any way is open" (stones: [(Column, Row)], seed: u8) {
  var patches = open_patches(5)
  for (x, y) in stones { patches[x][y + Int(seed) % 37].is_blocked = true }
  flow = route(patches, 5000, (x, y) => Resistance.even([0.1, 3.0, 400.0][(x * y + seed) % 3]))
  expect flow.total == if has_way_up(patches) { 5000 } else { 0 }
}

test "a shelf right across the bed sends it all through one gap, or stops it if there's none" {
  gap = each(-1, 0, 41, 79)
  var patches = open_patches(80)
  for x in 0..80 { patches[x][30].is_blocked = x != gap }
  flow = route(patches, 9000, (_, _) => Resistance.even(400.0))
  if gap < 0 { expect flow.total == 0 } else { expect flow.upflow(gap, 30) == 9000 }
}

// The pressure is so great that the solver lets a drop through the stones, which once stopped it
// all.
test "the whole supply winds back and forth between shelves of stone, through packed sand" {
  shelves = each(2, 10)
  var patches = open_patches(80)
  for shelf in 0..shelves {
    for x in 0..80 { patches[x][30 - 2 * shelf].is_blocked = x != shelf % 2 * 79 }
  }

  flow = route(patches, 10000, (_, _) => Resistance.even(200.0))
  expect (flow.upflow(0, 30), flow.right(40, 29), flow.upflow(79, 28)) == (10000, 10000, 10000)
}

test "an open way gets the whole supply, whatever the solver proposes" (
  stones: [(Column, Row)],
  seed: u8,
) {
  var patches = open_patches(5), rng = random.new(seed)
  for (x, y) in stones { patches[x][y + Int(seed) % 37].is_blocked = true }
  var nonsense = List.filled(6, [0; corner_rows])
  for edit column in nonsense {
    for edit value in column { value = rng.between(-100, 200) }
  }

  expect Flow.around(patches, nonsense, 100).total == if has_way_up(patches) { 100 } else { 0 }
}
