// Puts a frame together, from the back to the front.
import browser
import ../engine { Engine, Scene }
import ../world/spring { ticks_a_second }
import ./bodies
import ./glow
import ./layer { Layer }
import ./pool
import ./trails
import ./wipes

// The floor and the cloud change slowly, so they needn't be painted for every frame.
const ticks_between_floors = 4

pub type Painter {
  pen: CanvasRenderingContext2D,
  width: F64,
  floor: Layer,
  cloud: Layer,
  sand: Layer,
  bedrock: Layer,
  floor_number: Int = 0,
  has_drawn_paths: Bool = false,
}

pub fn Painter.new(pen: CanvasRenderingContext2D, columns: Int, running: Engine) -> Painter {
  pen.canvas.on_contextrestored(_ => wipes.note_wipe())
  Painter {
    pen,
    width: F64(columns),
    floor: Layer(engine.paint_floor(running)),
    cloud: Layer(engine.paint_cloud(running)),
    sand: Layer(engine.paint_sand(running)),
    bedrock: Layer(engine.paint_bedrock(running)),
  }
}

// Whether it has to draw again, even though the spring hasn't changed.
pub fn Painter.is_stale(self, shows_paths: Bool) -> Bool {
  wipes.is_any_wiped or shows_paths != @has_drawn_paths
}

pub fn Painter.draw(edit self, running: Engine, scene: Scene, shows_paths: Bool) {
  if wipes.collect() {
    for layer in [@floor, @cloud, @bedrock] { layer.fill_sheet() }
  }

  @sand.load(engine.paint_sand(running))
  if scene.ticks / ticks_between_floors != @floor_number {
    @floor.load(engine.paint_floor(running))
    @cloud.load(engine.paint_cloud(running))
    @floor_number = scene.ticks / ticks_between_floors
  }

  scale = F64(@pen.canvas.width) / @width
  @pen.reset_transform()
  @pen.scale(scale, scale)
  pool.draw_water(@pen, @width)
  @floor.draw(@pen, @width)
  seconds = F64(scene.ticks) / F64(ticks_a_second)
  pool.draw_eelgrass(@pen, @width, seconds)
  pool.draw_sunbeams(@pen, @width, seconds)
  @cloud.draw(@pen, @width)
  @sand.draw(@pen, @width)
  if shows_paths { trails.draw(@pen, engine.trails(running)) }
  @has_drawn_paths = shows_paths
  @bedrock.draw(@pen, @width)
  for crack, pressure in scene.pressures { glow.draw(@pen, crack, pressure) }
  for pebble in scene.pebbles { bodies.draw_pebble(@pen, pebble) }
  for finger in scene.fingers { bodies.draw_finger(@pen, finger) }
}
