// Puts a frame together, from the back to the front.
import browser
import ../engine { Engine, Scene }
import ./bodies
import ./layer { Layer }
import ./pool

pub type Painter { pen: CanvasRenderingContext2D, width: F64, sand: Layer, bedrock: Layer }

pub fn Painter.new(pen: CanvasRenderingContext2D, columns: Int, running: Engine) -> Painter {
  bedrock = Layer(columns)
  bedrock.load(engine.paint_bedrock(running))
  Painter { pen, width: F64(columns), sand: Layer(columns), bedrock }
}

pub fn Painter.draw(self, running: Engine, scene: Scene) {
  scale = F64(@pen.canvas.width) / @width
  @pen.reset_transform()
  @pen.scale(scale, scale)
  pool.draw_water(@pen, @width)
  @sand.load(engine.paint_sand(running))
  @sand.draw(@pen)
  @bedrock.draw(@pen)
  for pebble in scene.pebbles { bodies.draw_pebble(@pen, pebble) }
  for finger in scene.fingers { bodies.draw_finger(@pen, finger) }
}
