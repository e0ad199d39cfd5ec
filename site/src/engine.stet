// All that the page asks of the spring. This module runs as Wasm, and keeps the spring there.
import ./hold { Hold, Progress }
import ./picture/bedrock
import ./picture/cloud
import ./picture/floor
import ./picture/mingling { Mingling }
import ./picture/pixels { Pixels }
import ./picture/relief { Relief }
import ./picture/sand
import ./rules/bed { Census }
import ./rules/vector { Vector }
import ./world/body { Body }
import ./world/finger { Touch }
import ./world/motes { Motes }
import ./world/pebble { Pebble }
import ./world/spring { Spring, Strength }
import ./world/terrain { CrackCount }
import ./world/vent { Vent }

pub unique type Engine {
  pub readonly spring: Spring,
  relief: Relief,
  mingling: Mingling,
  motes: Motes,
  hold: Hold = Hold(),
}

// What the page draws for itself, over the engine's pictures.
pub data Scene { ticks: Int, pebbles: List<Pebble>, fingers: List<Body>, pressures: List<Int> }

// The first pebbles land near the vents that start out asleep, ready to sink when those wake.
// Each is just far enough off for a finger to come down on the vent beside it.
const first_pebbles = [22, 138, 186, 298]

export fn start(cracks: CrackCount, seed: Int) -> Engine {
  // No pebble starts in the way of a finger that comes down over a crack.
  claim every pebble in result.spring.pebbles { is_clear_of_cracks(pebble.body, cracks) }

  var spring = Spring(cracks, seed)
  for x in first_pebbles {
    invariant spring.cracks == cracks
    invariant every pebble in spring.pebbles { is_clear_of_cracks(pebble.body, cracks) }

    if x < spring.bed.columns { spring.drop_pebble(x) }
  }

  Engine {
    relief: Relief(spring.bed.columns, floor.untouched),
    mingling: Mingling(spring.water),
    motes: Motes(seed),
    spring,
  }
}

spec fn is_clear_of_cracks(stone: Body, cracks: CrackCount) -> Bool {
  every crack in 0..cracks {
    (stone.center.x - terrain.crack_x(crack)).abs() > stone.half_width + finger.half_width
  }
}

export fn scene(engine: Engine) -> Scene {
  claim identical(result.pebbles, engine.spring.pebbles)
  claim identical(result.fingers, engine.spring.fingers.map(finger => finger.body))

  Scene {
    ticks: engine.spring.ticks,
    pebbles: engine.spring.pebbles,
    fingers: engine.spring.fingers.map(finger => finger.body),
    pressures: engine.spring.vents().map(vent => vent.pressure),
  }
}

export fn advance(edit engine: Engine, ticks: Int, strength: Strength, touches: [Touch]) {
  claim engine.spring.bed.census() == old engine.spring.bed.census()
  claim engine.spring.ticks == old engine.spring.ticks + max(ticks, 0)

  for _ in 0..ticks {
    engine.spring.tick(strength, touches)
    engine.hold.follow(engine.spring.vents().map(vent => vent.mood))
    engine.motes.drift(engine.spring.water)
    for x in engine.spring.boiling_columns() { engine.relief.open_crater(F64(x)) }
    engine.relief.follow(engine.spring.bed)
    engine.mingling.follow(engine.spring.water)
  }
}

// Moves the held pebbles in a pause. A step takes them as far as a tick would.
export fn drag_pebbles(edit engine: Engine, steps: Int, touches: [Touch]) {
  claim identical(engine, Engine { ..old engine, spring: engine.spring })
  claim engine.spring.ticks == old engine.spring.ticks
  claim engine.spring.bed.census() == old engine.spring.bed.census()

  for _ in 0..steps { engine.spring.drag_pebbles(touches) }
}

export fn toss_pebble(edit engine: Engine) {
  claim identical(engine.spring.bed, old engine.spring.bed)

  engine.spring.toss_pebble()
}

export fn trails(engine: Engine) -> List<List<Vector>> { engine.motes.trails(engine.spring.water) }

export fn vents(engine: Engine) -> List<Vent> { engine.spring.vents() }

export fn hold_progress(engine: Engine) -> Progress { engine.hold.progress }

export fn census(engine: Engine) -> Census { engine.spring.bed.census() }

export fn paint_floor(engine: Engine) -> Pixels {
  floor.paint(engine.relief, engine.spring.bed.columns, engine.spring.ticks)
}

export fn paint_cloud(engine: Engine) -> Pixels { cloud.paint(engine.spring, engine.relief) }

export fn paint_sand(engine: Engine) -> Pixels { sand.paint(engine.spring, engine.mingling) }

export fn paint_bedrock(engine: Engine) -> Pixels { bedrock.paint(engine.spring.bed.columns) }
