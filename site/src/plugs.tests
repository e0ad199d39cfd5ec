// However the pebbles lie, the spring gets them off its cracks, and leaves none hanging.
import ./rules/bed { Spot }
import ./spring_helpers { Watch, crowded_spring, middle, put, run, running_bed, second }

test "a row of pebbles right across the sand plugs no crack for over 20 seconds" {
  set_time_limit(20m)
  var spring = copy running_bed(3, each(1..=8), ticks: each(0, 8) * second).spring
  run(edit spring, 3 * second, strength: 0)
  for i, x in [24, 136, 184] {
    put(edit spring, i, [Spot { x: middle(spring, i).x, y: 60 }, Spot { x, y: 60 }])
  }

  for x in [8, 40, 56, 72, 88, 104, 120, 152, 168] { spring.drop_pebble(x) }
  run(edit spring, 3 * second, strength: 0)
  var watch = Watch {}
  watch.play(edit spring, 40 * second)
  expect watch.longest_plug <= 20 * second and watch.longest_hang <= second / 2
}

test "a plug that's thrown at the wall falls once it has stopped rising" {
  set_time_limit(10m)
  var spring = copy running_bed(3, each(1..=10), ticks: 5 * second).spring
  put(edit spring, 1, [Spot { x: middle(spring, 1).x, y: 50 }, Spot { x: 60, y: 50 }])
  put(edit spring, 2, [Spot { x: 186, y: 50 }, Spot { x: 157, y: 50 }, Spot { x: 157, y: 159 }])
  expect spring.vents()[2].mood == :plugged

  var watch = Watch {}, highest = 159
  for _ in 0..12 * second {
    watch.play(edit spring, 1)
    highest = min(highest, middle(spring, 2).y)
  }

  expect highest < 60 and watch.longest_hang <= second / 2
}

test "however the pebbles lie, no crack stays plugged for over 20 seconds, and no pebble hangs" {
  set_time_limit(20m)
  seed = each(1..=40)
  var spring = crowded_spring(seed)
  var watch = Watch {}
  watch.play(edit spring, 27 * second, strength: if seed % 4 == 3 { 100 } else { 50 })
  expect watch.longest_plug <= 20 * second and watch.longest_hang <= second / 2
}
