// The canvas, and the loop that runs the spring and draws it.
import browser
import ./canvas/bodies
import ./canvas/layer { Layer }
import ./canvas/pool
import ./engine
import ./picture/pixels { pixels_per_cell }
import ./rules/bed { Spot, rows }
import ./touches
import ./world/spring { ticks_a_second, usual_strength }
import ./world/terrain { columns_per_crack }

const cracks = 5
const columns = cracks * columns_per_crack

fn animate(canvas: HTMLCanvasElement) {
  pen = canvas.get_context("2d") else return
  pen.scale(pixels_per_cell, pixels_per_cell)
  var running = engine.start(cracks, Random.below(1_000_000))
  (sand, bedrock) = (Layer(columns), Layer(columns))
  bedrock.load(engine.paint_bedrock(running))
  var last_frame = await Window.next_frame()
  loop {
    now = await Window.next_frame()
    ticks = ((now - last_frame) * F64(ticks_a_second) / 1000.0).round().to_int_clamped(0, 4)
    last_frame = now
    if ticks > 0 {
      engine.advance(edit running, ticks, usual_strength, touches.collect())
    }

    sand.load(engine.paint_sand(running))
    pool.draw_water(pen, F64(columns))
    sand.draw(pen)
    bedrock.draw(pen)
    scene = engine.scene(running)
    for pebble in scene.pebbles { bodies.draw_pebble(pen, pebble) }
    for finger in scene.fingers { bodies.draw_finger(pen, finger) }
  }
}

// A drag can leave the canvas, and then it counts as being at the edge.
fn spot_of(event: PointerEvent) -> Spot {
  Spot {
    x: (event.x / event.width * F64(columns)).to_int_clamped(0, columns - 1),
    y: (event.y / event.height * F64(rows)).to_int_clamped(0, rows - 1),
  }
}

pub view Stage() {
  <canvas
    width={columns * pixels_per_cell}
    height={rows * pixels_per_cell}
    role="img"
    aria-label="The spring"
    on.pointerdown={if event.button == 0 { touches.press(:pointer(event.id), spot_of(event)) }}
    on.pointermove={touches.move(:pointer(event.id), spot_of(event))}
    on.pointerup={touches.release(:pointer(event.id))}
    on.pointercancel={touches.release(:pointer(event.id))}
    on.contextmenu={if touches.is_any_held { event.prevent_default() }}
    on.mount={await animate(element)}
  ></canvas>
}
