import ../rules/bed { rows }
import ../rules/grain { Grain }

type Nudge = Int where -1 <= it <= 1

const stone = Body { kind: :pebble, center: Spot { x: 12, y: -4 }, half_width: 4, half_height: 3 }

fn sand_below(top: Int, columns: Size = 24) -> Bed {
  Bed(columns, spot => if spot.y >= top { :sand(Grain { grade: :fine }) } else { :water })
}

test "wherever a body goes, just its own cells are solid" (kind: Kind, moves: [(Nudge, Nudge)]) {
  var bed = sand_below(12), rng = random.new(1), body = Body { ..stone, kind }
  for _ in 0..16 { expect body.step(edit bed, 0, 1, edit rng) }
  for (dx, dy) in moves { _ = body.step(edit bed, dx, dy, edit rng) }
  for x in 0..24 {
    for y in 0..rows {
      expect bed.is_solid(Spot { x, y }) == body.covers(Spot { x, y })
    }
  }
}

// How far each column's highest grain is above `level`, for the columns where it is.
fn heights_above(bed: Bed, level: Int) -> List<Int> {
  List.filled_by(bed.columns, x => Int(x)).filter_map(x => {
    List
      .filled_by(level, y => bed.grain(Spot { x, y }) is not none)
      .find(true)
      .map(top => level - top)
  })
}

// Nothing slumps here, as in a pause.
test "wherever a pebble goes, the sand that it shoves is heaped wider than it's high" {
  set_time_limit(3m)
  var bed = sand_below(100, columns: 96), rng = random.new(each(0..30))
  var body = Body { ..stone, center: Spot { x: 48, y: -4 } }
  for _ in 0..8 {
    goal = Spot { x: rng.between(24, 72), y: rng.between(85, 140) }
    while body.center != goal {
      (dx, dy) = ((goal.x - body.center.x).clamp(-1, 1), (goal.y - body.center.y).clamp(-1, 1))
      expect body.step(edit bed, dx, dy, edit rng)
    }

    heights = heights_above(bed, 100)
    expect heights.all(height => height < heights.size)
  }
}

test "a body stops at the wall" {
  var bed = sand_below(100), rng = random.new(1), body = stone
  for _ in 0..10 { _ = body.step(edit bed, 0, 1, edit rng) }
  for _ in 0..20 { _ = body.step(edit bed, -1, 0, edit rng) }
  expect body.center == Spot { x: 4, y: 6 }
}

test "a body can't enter a bed that has no room for the grains that it would move" {
  var bed = sand_below(0), rng = random.new(1), body = stone
  expect not body.step(edit bed, 0, 1, edit rng)
  expect body == stone
}

fn sketch(body: Body) -> List<Text> {
  List.filled_by(
    7,
    y => List.filled_by(9, x => if body.covers(Spot { x, y }) { "#" } else { "." }).join(""),
  )
}

test "a pebble is an oval, and a finger goes on up from its tip" {
  pebble = Body { kind: :pebble, center: Spot { x: 4, y: 3 }, half_width: 3, half_height: 2 }
  tip: List<Text> = [".#######.", ".#######.", "..#####..", "........."]
  expect sketch(pebble)[..3] == [".........", "..#####..", ".#######."]
  expect sketch(pebble)[3..] == tip
  finger = Body { ..pebble, kind: :finger }
  expect sketch(finger)[..3] == [".#######.", ".#######.", ".#######."]
  expect sketch(finger)[3..] == tip
}
