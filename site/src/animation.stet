// The loop that runs the spring and draws it.
import browser
import ./canvas/painter { Painter }
import ./engine { Engine }
import ./session
import ./touches
import ./world/spring { ticks_a_second }

// The first bed is already boiling when it appears. Later ones are shown from the start.
const head_start = 5 * ticks_a_second

// A device that can't keep up gets a slower spring, and not longer and longer frames.
const most_ticks_a_frame = 4

// Figures that changed with every frame couldn't be read.
const milliseconds_between_reports = 250.0

pub fn animate(canvas: HTMLCanvasElement) {
  pen = canvas.get_context("2d") else return
  var running = engine.start(session.cracks, Random.below(1_000_000))
  if session.bed_number == 1 {
    engine.advance(edit running, head_start, session.strength, [])
  }

  var painter = Painter(pen, session.columns, running)
  show(running, edit painter)
  report(running)

  var last_frame = await Window.next_frame()
  var last_report = last_frame, ticks_owed = 0.0
  loop {
    now = await Window.next_frame()
    if not session.is_paused {
      ticks_owed += (now - last_frame) * F64(ticks_a_second) / 1000.0
    }

    last_frame = now
    ticks = ticks_owed.round().to_int_clamped(0, most_ticks_a_frame)
    ticks_owed -= ticks_owed.round()
    if ticks == 0 {
      if session.shows_paths != painter.has_drawn_paths { show(running, edit painter) }
      continue
    }

    for _ in 0..session.collect_pebbles() { engine.toss_pebble(edit running) }
    engine.advance(edit running, ticks, session.strength, touches.collect())
    show(running, edit painter)
    if now - last_report >= milliseconds_between_reports {
      report(running)
      last_report = now
    }
  }
}

fn show(running: Engine, edit painter: Painter) {
  scene = engine.scene(running)
  painter.draw(running, scene, session.shows_paths)
  session.report_pebbles(scene.pebbles)
}

fn report(running: Engine) {
  session.report(engine.vents(running), engine.census(running))
}
