// Decides when to bring the gauges, the hint and the grain counts up to date.
import ./engine { Engine }
import ./session

// Figures that changed with every frame couldn't be read.
const milliseconds_between_reports = 250.0

// What a frame did to the spring.
pub type Change = nothing | played | dragged

// These are the times of frames, in milliseconds.
pub type Reporter { last_report: F64, last_drag: F64 }

pub fn Reporter.new(now: F64) -> Reporter { Reporter { last_report: now, last_drag: now } }

pub fn Reporter.follow(edit self, running: Engine, change: Change, now: F64) {
  if change == :dragged { @last_drag = now }

  // A drag may stop between two reports, and is still owed the next one.
  is_owed = change == :played or @last_drag > @last_report
  if is_owed and (has_news(running) or now - @last_report >= milliseconds_between_reports) {
    report(running)
    @last_report = now
  }
}

// News of a hold or of pressure doesn't wait, so that the gauges show what the hint speaks of.
fn has_news(running: Engine) -> Bool {
  engine.hold_progress(running) != session.hold_progress
    or engine.vents(running).map(vent => vent.is_building)
      != session.vents.map(vent => vent.is_building)
}

pub fn report(running: Engine) {
  session.report(engine.vents(running), engine.hold_progress(running), engine.census(running))
}
