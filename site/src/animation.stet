// The loop that runs the spring and draws it.
import browser
import ./canvas/painter { Painter }
import ./engine { Engine }
import ./pace { Pace }
import ./session
import ./touches
import ./world/spring { ticks_a_second }

// The first bed is already boiling when it appears. Later ones are shown from the start.
const head_start = 5 * ticks_a_second

// Figures that changed with every frame couldn't be read.
const milliseconds_between_reports = 250.0

pub fn animate(canvas: HTMLCanvasElement) {
  pen = canvas.get_context("2d") else return
  var running = engine.start(session.cracks, Random.below(1_000_000))
  if session.bed_number == 1 {
    engine.advance(edit running, head_start, session.strength, [])
  }

  var painter = Painter(pen, session.columns, running)
  show(running, edit painter)
  report(running)

  var last_frame = await Window.next_frame()
  var last_report = last_frame, has_unreported_drag = false

  // The hands keep a pace of their own in a pause, so that the spring's is left as it was.
  var pace = Pace(), pace_in_pause = Pace()
  loop {
    now = await Window.next_frame()
    ticks = pace.ticks_for_frame(now - last_frame, session.is_paused)
    steps = pace_in_pause.ticks_for_frame(now - last_frame, not session.is_paused)
    last_frame = now
    if ticks > 0 {
      for _ in 0..session.collect_pebbles() { engine.toss_pebble(edit running) }
      engine.advance(edit running, ticks, session.strength, touches.collect())
    }

    has_dragged = steps > 0 and drag_pebbles(edit running, steps)
    if ticks > 0 or has_dragged or painter.is_stale(session.shows_paths) {
      show(running, edit painter)
    }

    if has_dragged { has_unreported_drag = true }
    if ticks == 0 and not has_unreported_drag { continue }

    // News of a hold or of pressure doesn't wait, so that the gauges show what the hint speaks of.
    has_news = engine.hold_progress(running) != session.hold_progress
      or engine.vents(running).map(vent => vent.is_building)
        != session.vents.map(vent => vent.is_building)
    if has_news or now - last_report >= milliseconds_between_reports {
      report(running)
      last_report = now
      has_unreported_drag = false
    }
  }
}

// Returns whether the pebbles have changed since they were last shown.
fn drag_pebbles(edit running: Engine, steps: Int) -> Bool {
  engine.drag_pebbles(edit running, steps, touches.peek())
  pebbles = engine.scene(running).pebbles
  touches.note_holders(pebbles)
  pebbles != session.pebbles
}

fn show(running: Engine, edit painter: Painter) {
  scene = engine.scene(running)
  painter.draw(running, scene, session.shows_paths)
  session.report_frame(scene.pebbles, scene.pressures)
}

fn report(running: Engine) {
  session.report(engine.vents(running), engine.hold_progress(running), engine.census(running))
}
