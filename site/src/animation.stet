// The loop that runs the spring and draws it.
import browser
import ./canvas/painter { Painter }
import ./engine { Engine }
import ./pace { Pace }
import ./reporter { Change, Reporter, report }
import ./session
import ./touches
import ./world/spring { ticks_a_second }

// The first bed is already boiling when it appears. Later ones are shown from the start.
const head_start = 5 * ticks_a_second

pub fn animate(canvas: HTMLCanvasElement) {
  pen = canvas.get_context("2d") else return
  var running = engine.start(session.cracks, Random.below(1_000_000))
  if session.bed_number == 1 {
    engine.advance(edit running, head_start, session.strength, [])
  }

  var painter = Painter(pen, session.columns, running)
  show(running, edit painter)
  report(running)

  var last_frame = await Window.next_frame()
  var pace = Pace(), reporter = Reporter(last_frame)
  loop {
    now = await Window.next_frame()
    change = run_frame(edit running, edit pace, now - last_frame)
    last_frame = now
    if change != :nothing or painter.is_stale(session.shows_paths) { show(running, edit painter) }
    reporter.follow(running, change, now)
  }
}

// Plays the spring for a frame, or in a pause lets the hands drag its pebbles.
fn run_frame(edit running: Engine, edit pace: Pace, milliseconds: F64) -> Change {
  ticks = pace.ticks_for_frame(milliseconds, session.is_paused)
  if ticks > 0 {
    for _ in 0..session.collect_pebbles() { engine.toss_pebble(edit running) }
    engine.advance(edit running, ticks, session.strength, touches.collect())
    return :played
  }

  steps = pace.steps_for_frame(milliseconds, session.is_paused)
  if steps > 0 and drag_pebbles(edit running, steps) { :dragged } else { :nothing }
}

// Returns whether the pebbles have changed since they were last shown.
fn drag_pebbles(edit running: Engine, steps: Int) -> Bool {
  engine.drag_pebbles(edit running, steps, touches.peek())
  pebbles = engine.scene(running).pebbles
  touches.note_holders(pebbles)
  pebbles != session.pebbles
}

fn show(running: Engine, edit painter: Painter) {
  scene = engine.scene(running)
  painter.draw(running, scene, session.shows_paths)
  session.report_frame(scene.pebbles, scene.pressures)
}
