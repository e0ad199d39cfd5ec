import random
import ./rules/bed { Bed, Spot, rows }
import ./rules/grain { Grade }
import ./spring_helpers { has_solids_in_place, has_still_water_in_solids, run, second }
import ./world/spring { usual_strength }

// This counts cell by cell, without the census that the claims use.
fn counted_by_hand(engine: Engine) -> List<Int> {
  weights = weights_where(engine.spring.bed, _ => true)
  Grade.all.map(grade => Int(weights.count(weight => weight == grade.weight)))
}

test "several rough hands at once leave every solid in its place, and never two in one cell" {
  set_time_limit(3m)
  seed = each(0..6)
  var engine = start(2, seed), rng = random.new(seed), touches = List<Touch>()
  poured = counted_by_hand(engine)
  for id in 0..40 {
    touches.retain(_ => rng.chance(0.8))
    for edit touch in touches {
      if rng.chance(0.5) { touch.at = Spot { x: rng.below(128), y: rng.below(rows) } }
    }

    if id < 10 { toss_pebble(edit engine) }
    anywhere = Spot { x: rng.below(128), y: rng.below(rows) }
    on_pebble = rng.choice(engine.spring.pebbles)?.body.center else anywhere
    touches.push(Touch { id, at: if id % 3 == 0 { on_pebble } else { anywhere } })
    advance(edit engine, 15, rng.below(101), touches)
    expect has_solids_in_place(engine.spring)
    expect has_still_water_in_solids(engine)
  }

  expect counted_by_hand(engine) == poured
  expect Grade.all.map(grade => census(engine).count(grade)) == poured

  // Whatever shape the bed is left in, it can be painted, and every finger gets out.
  expect paint_sand(engine).width == 512 and paint_floor(engine).width == 256
  advance(edit engine, 90, 50, [])
  expect scene(engine).fingers.is_empty()
}

// The weights of the grains in the bed that `is_wanted` picks.
fn weights_where(bed: Bed, is_wanted: fn(Spot) -> Bool) -> List<Int> {
  var weights = List<Int>()
  for x in 0..bed.columns {
    for y in 0..rows {
      spot = Spot { x, y }
      if is_wanted(spot) and bed.grain(spot) is some(grain) { weights.push(grain.grade.weight) }
    }
  }

  weights
}

fn mean(numbers: [Int]) -> Int { numbers.sum() / numbers.size }

// The row of the highest grain in each of these columns.
fn surface(bed: Bed, from: Int, to: Int) -> List<Int> {
  var levels = List<Int>()
  for x in from..to {
    var y = 0
    while y < rows and bed.grain(Spot { x, y }) is none { y += 1 }
    levels.push(y)
  }

  levels
}

fn weight_in_throat(bed: Bed, x: Int) -> Int {
  mean(weights_where(bed, spot => (spot.x - x).abs() <= 8 and spot.y >= terrain.crack_top))
}

test "a vent heaps a rim of fine sand, and leaves the coarse in its throat" {
  set_time_limit(2m)
  var spring = Spring(1, 1)
  run(edit spring, 20 * second, strength: 70)
  run(edit spring, 3 * second, strength: 0)
  rim = weights_where(spring.bed, spot => spot.y < terrain.sand_top - 3)
  throat = weights_where(spring.bed, spot => spot.y >= terrain.crack_top)
  expect rim.size > 50 and mean(rim) < 130
  expect mean(throat) > 190
}

test "on the page's beds, each vent heaps a ring of fine sand round a hollow with a coarse throat" {
  set_time_limit(3m)
  (cracks, seed) = each((3, 1), (3, 2), (3, 3), (5, 4), (5, 5), (5, 6))
  var engine = start(cracks, seed)
  fresh = engine.spring.bed
  advance(edit engine, 20 * second, usual_strength, [])
  vent_columns = engine.spring.boiling_columns()
  expect vent_columns == if cracks == 3 { [96] } else { [96, 224] }
  expect engine.relief.craters.map(crater => crater.x.to_int_clamped()).sorted() == vent_columns

  advance(edit engine, 3 * second, 0, [])
  bed = engine.spring.bed
  for x in vent_columns {
    hollow = mean(surface(bed, x - 2, x + 2))
    for (from, to) in [(x - 30, x - 8), (x + 8, x + 30)] {
      rim = weights_where(bed, spot => from <= spot.x < to and fresh.is_water(spot))
      expect rim.size > 30 and mean(rim) < 130
      expect surface(bed, from, to).any(level => level <= hollow - 2)
    }

    expect weight_in_throat(fresh, x) < 130 and weight_in_throat(bed, x) > 180
  }
}

test "a hold that ends and begins again between two looks at it starts over" {
  set_time_limit(3m)
  var engine = start(3, 3)
  at = Spot { x: terrain.crack_x(1), y: 80 }
  advance(edit engine, 5 * second, usual_strength, [])
  advance(edit engine, 5 * second, usual_strength, [Touch { id: 1, at }])
  expect hold_progress(engine) == :broken_through

  // The first finger lifts, and the second comes down when it has left.
  advance(edit engine, 90, usual_strength, [Touch { id: 2, at }])
  expect hold_progress(engine) == :waiting
}
