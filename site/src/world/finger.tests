// Where a finger goes, and that it covers the vent under it.
import ../spring_helpers { has_landed, middle, run, running_bed, second, touch_at }
import ./spring { Spring }
import ./terrain { CrackCount, crack_x, sand_top }

test "a finger stops on firm sand, plunges into a vent, and leaves when it's let go" {
  set_time_limit(2m)
  var spring = Spring(3, 1)
  run(edit spring, 6 * second)
  run(edit spring, 2 * second, touches: [touch_at(20, 40), touch_at(96, 40, id: 2)])
  expect (spring.fingers[0].body.bottom() - sand_top).abs() <= 4
  expect spring.fingers[1].body.bottom() > sand_top + 10
  run(edit spring, second)
  expect spring.fingers.is_empty()
}

test "a press that's deep in firm sand slowly works the finger down to it" {
  var spring = Spring(1, 1)
  run(edit spring, second, strength: 0, touches: [touch_at(20, 110)])
  expect spring.fingers[0].body.bottom() < 100
  run(edit spring, 4 * second, strength: 0, touches: [touch_at(20, 110)])
  expect spring.fingers[0].body.bottom() == 113
}

test "a finger digs 38 cells into the sand and no further, however deep the press" {
  set_time_limit(2m)
  var spring = Spring(1, 1)
  run(edit spring, 12 * second, strength: 0, touches: [touch_at(20, 159)])
  expect spring.fingers[0].body.bottom() == sand_top + 38
}

test "a finger that's pressed below a resting pebble stops on top of it, and doesn't move it" {
  set_time_limit(3m)
  var spring = copy running_bed(5, each(1..=3)).spring
  resting = spring.pebbles[2].body
  run(edit spring, 3 * second, touches: [touch_at(186, 110)])
  top_row = resting.center.y - resting.half_height
  expect spring.fingers[0].body.bottom() == top_row - 1 and middle(spring, 2) == resting.center
}

test "of two fingers that are too close to fit side by side, the first reaches the sand" {
  var spring = Spring(1, 1)
  run(edit spring, second, strength: 0, touches: [touch_at(20, 80), touch_at(35, 80, id: 2)])
  expect (spring.fingers[0].body.bottom() - sand_top).abs() <= 4
}

test "a finger that's dragged past another climbs over it" {
  var spring = Spring(2, 1)
  run(edit spring, second, strength: 0, touches: [touch_at(20, 80), touch_at(60, 80, id: 2)])
  run(edit spring, 3 * second, strength: 0, touches: [touch_at(100, 80), touch_at(60, 80, id: 2)])
  expect spring.fingers.map(finger => finger.body.center.x) == [100, 60]
  expect spring.fingers.all(finger => has_landed(spring, finger.body))
}

// Holds row 95 over some cracks, and says whether each is then covered and has some pressure.
fn are_covered_after(take spring: Spring, ticks: Int, held: [Int]) -> Bool {
  touches = held.map(crack => touch_at(crack_x(crack), 95, id: crack))
  run(edit spring, ticks, touches: touches)
  held.map(crack => spring.vents()[crack]).all(vent => vent.mood == :covered and vent.pressure > 0)
}

test "a hold covers a vent of a fresh bed, even with a large pebble beside it" {
  set_time_limit(3m)
  (seed, crack) = each((10, 0), (34, 0), (2, 2), (6, 4))
  expect are_covered_after(running_bed(5, seed).spring, 3 * second, [crack])
}

// The claim on `start` is about where the pebbles are dropped, and they may roll as they land.
test "every vent of a fresh bed is covered within a second" {
  set_time_limit(20m)
  cracks: CrackCount = each(3, 5)
  engine = running_bed(cracks, each(1..=40))

  // Covering the boiling vents too would wake the others, and sink whatever lies on them.
  for held in [[0, 2, 4][..cracks / 2 + 1], [1, 3][..cracks / 2]] {
    expect are_covered_after(engine.spring, second, held)
  }
}
