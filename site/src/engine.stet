// All that the page asks of the spring. This module runs as Wasm, and keeps the spring there.
import ./picture/bedrock
import ./picture/pixels { Pixels, pixels_per_cell }
import ./picture/sand
import ./rules/bed { rows }
import ./world/spring { Spring, Strength }
import ./world/terrain { CrackCount }

pub unique type Engine { spring: Spring }

export fn start(cracks: CrackCount, seed: Int) -> Engine { Engine { spring: Spring(cracks, seed) } }

export fn advance(edit engine: Engine, ticks: Int, strength: Strength) {
  for _ in 0..ticks { engine.spring.tick(strength) }
}

fn Engine.blank_picture(self) -> Pixels {
  Pixels(@spring.bed.columns * pixels_per_cell, rows * pixels_per_cell)
}

export fn paint_sand(engine: Engine) -> List<u8> {
  var picture = engine.blank_picture()
  sand.paint(edit picture, engine.spring)
  take picture.bytes
}

export fn paint_bedrock(engine: Engine) -> List<u8> {
  var picture = engine.blank_picture()
  bedrock.paint(edit picture)
  take picture.bytes
}
