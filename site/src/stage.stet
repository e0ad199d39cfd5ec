// The canvas, and the loop that runs the spring and draws it.
import browser
import ./canvas/layer { Layer }
import ./canvas/pool
import ./engine
import ./picture/pixels { pixels_per_cell }
import ./rules/bed { rows }
import ./world/spring { ticks_a_second, usual_strength }
import ./world/terrain { columns_per_crack }

const cracks = 5
const columns = cracks * columns_per_crack

fn animate(canvas: HTMLCanvasElement) {
  pen = canvas.get_context("2d") else return
  pen.scale(pixels_per_cell, pixels_per_cell)
  var running = engine.start(cracks, Random.below(1_000_000))
  (sand, bedrock) = (Layer(columns), Layer(columns))
  bedrock.load(engine.paint_bedrock(running))
  var last_frame = await Window.next_frame()
  loop {
    now = await Window.next_frame()
    ticks = ((now - last_frame) * F64(ticks_a_second) / 1000.0).round().to_int_clamped(0, 4)
    last_frame = now
    engine.advance(edit running, ticks, usual_strength)
    sand.load(engine.paint_sand(running))
    pool.draw_water(pen, F64(columns))
    sand.draw(pen)
    bedrock.draw(pen)
  }
}

pub view Stage() {
  <canvas
    width={columns * pixels_per_cell}
    height={rows * pixels_per_cell}
    role="img"
    aria-label="The spring"
    on.mount={await animate(element)}
  ></canvas>
}
