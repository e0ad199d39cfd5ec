fn pebble_at(x: Int) -> Pebble {
  Pebble {
    body: Body { kind: :pebble, center: Spot { x, y: 50 }, half_width: 5, half_height: 4 },
    look: 0,
  }
}

// For each column from 12 to 43, the pebble that a press level with their middles would pick up.
fn picks(pebbles: [Pebble]) -> Text {
  List
    .filled_by(32, i => picked_at(pebbles, Spot { x: 12 + i, y: 50 }).map(n => "{n}") else ".")
    .join("")
}

test "a press takes the nearest free pebble within 3 cells, whichever was dropped first" {
  (left, right) = (pebble_at(21), pebble_at(34))
  expect picks([left, right]) == ".000000000000000111111111111111."
  expect picks([right, left]) == ".111111111111111000000000000000."
  expect picks([Pebble { ..left, held_by: 1 }, right]) == "..............11111111111111111."
}
