import random
import ./rules/bed { Spot, rows }
import ./world/terrain

// The proofs keep water out of solid cells, and this checks that those are the right cells.
fn has_solids_where_it_shows_them(engine: Engine) -> Bool {
  shown = scene(engine)
  bodies = shown.fingers + shown.pebbles.map(pebble => pebble.body)
  for x in 0..engine.spring.bed.columns {
    for y in 0..rows {
      spot = Spot { x, y }
      owners =
        bodies.count(body => body.covers(spot)) + Int(terrain.depth_in_rock(spot.middle()) > 0.0)
      if owners != Int(engine.spring.bed.is_solid(spot)) { return false }
    }
  }

  true
}

test "several rough hands at once leave every solid in its place, and never two in one cell" {
  set_time_limit(3m)
  seed = each(0..6)
  var engine = start(2, seed), rng = random.new(seed), touches = List<Touch>()
  for id in 0..40 {
    touches.retain(_ => rng.chance(0.8))
    for edit touch in touches {
      if rng.chance(0.5) { touch.at = Spot { x: rng.below(128), y: rng.below(rows) } }
    }

    if id < 10 { toss_pebble(edit engine) }
    anywhere = Spot { x: rng.below(128), y: rng.below(rows) }
    on_pebble = rng.choice(engine.spring.pebbles)?.body.center else anywhere
    touches.push(Touch { id, at: if id % 3 == 0 { on_pebble } else { anywhere } })
    advance(edit engine, 15, rng.below(101), touches)
    expect has_solids_where_it_shows_them(engine)
  }

  // Whatever shape the bed is left in, it can be painted, and every finger gets out.
  expect paint_sand(engine).width == 512 and paint_floor(engine).width == 256
  advance(edit engine, 90, 50, [])
  expect scene(engine).fingers.is_empty()
}
