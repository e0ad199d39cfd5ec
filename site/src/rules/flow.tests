import ./patch { Patch }

fn three_columns(blocked: [(Int, Int)]) -> Patches {
  var patches = List.filled(3, [Patch {}; patch_rows])
  for (x, y) in blocked { patches[x][y].is_blocked = true }
  patches
}

// This sends 10 straight up each column, whatever is in the way.
fn careless_proposal() -> Stream { List.filled_by(4, x => [x * 10; corner_rows]) }

test "water that's proposed through a stone goes around it" {
  flow = Flow.around(three_columns([(1, 5)]), careless_proposal(), 30)
  expect [0, 1, 2].map(x => flow.upflow(x, 5)) == [10, 0, 20]
  expect [0, 1, 2].map(x => flow.upflow(x, 9)) == [10, 10, 10]
  expect (flow.right(2, 6), flow.right(2, 4)) == (10, -10)
}

test "stones that touch only at their corners still seal the bed" {
  flow = Flow.around(three_columns([(0, 5), (1, 6), (2, 5)]), careless_proposal(), 30)
  expect flow == Flow.still(3)
}
