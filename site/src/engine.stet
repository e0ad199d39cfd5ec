// All that the page asks of the spring. This module runs as Wasm, and keeps the spring there.
import ./picture/bedrock
import ./picture/floor
import ./picture/pixels { Pixels, pixels_per_cell }
import ./picture/relief { Relief }
import ./picture/sand
import ./rules/bed { Census, rows }
import ./world/body { Body }
import ./world/finger { Touch }
import ./world/pebble { Pebble }
import ./world/spring { Spring, Strength }
import ./world/terrain { CrackCount }
import ./world/vent { Vent }

pub unique type Engine { spring: Spring, relief: Relief }

// What the page draws for itself, over the engine's pictures.
pub data Scene { pebbles: List<Pebble>, fingers: List<Body> }

// The first pebbles land near the vents that start out asleep, ready to sink when those wake.
const first_pebbles = [30, 147, 186, 290]

export fn start(cracks: CrackCount, seed: Int) -> Engine {
  var spring = Spring(cracks, seed)
  for x in first_pebbles {
    if x < spring.bed.columns { spring.drop_pebble(x) }
  }

  Engine { relief: Relief(spring.bed.columns, floor.untouched), spring }
}

export fn scene(engine: Engine) -> Scene {
  Scene {
    pebbles: engine.spring.pebbles,
    fingers: engine.spring.fingers.map(finger => finger.body),
  }
}

export fn advance(edit engine: Engine, ticks: Int, strength: Strength, touches: [Touch]) {
  for _ in 0..ticks {
    engine.spring.tick(strength, touches)
    for x in engine.spring.boiling_columns() { engine.relief.open_crater(F64(x)) }
    engine.relief.follow(engine.spring.bed)
  }
}

export fn toss_pebble(edit engine: Engine) { engine.spring.toss_pebble() }

export fn vents(engine: Engine) -> List<Vent> { engine.spring.vents() }

export fn census(engine: Engine) -> Census { engine.spring.bed.census() }

fn Engine.blank_picture(self) -> Pixels {
  Pixels(@spring.bed.columns * pixels_per_cell, rows * pixels_per_cell)
}

export fn paint_sand(engine: Engine) -> List<u8> {
  var picture = engine.blank_picture()
  floor.paint(edit picture, engine.relief, engine.spring.ticks)
  sand.paint(edit picture, engine.spring)
  take picture.bytes
}

export fn paint_bedrock(engine: Engine) -> List<u8> {
  var picture = engine.blank_picture()
  bedrock.paint(edit picture)
  take picture.bytes
}
