// Who is pressing on the bed, and where.
import ./hands { Hands, Source }
import ./rules/bed { Spot }
import ./world/finger { Touch }
import ./world/pebble { Pebble }

var pressing = Hands()

pub live is_any_held = not @pressing.held.is_empty()

pub fn is_held(source: Source) -> Bool { @pressing.held.has(source) }

pub fn has_pebble(source: Source, pebbles: [Pebble]) -> Bool {
  @pressing.has_pebble(source, pebbles)
}

pub fn press(source: Source, at: Spot) { @pressing.press(source, at) }

pub fn move(source: Source, at: Spot) { @pressing.move(source, at) }

pub fn release(source: Source) { @pressing.release(source) }

pub fn release_all() { @pressing.release_all() }

// The touches for the spring's next tick.
pub fn collect() -> List<Touch> { @pressing.collect() }

// The touches for a paused spring. Call `note_holders` once it has had them.
pub fn peek() -> List<Touch> { @pressing.peek() }

pub fn note_holders(pebbles: [Pebble]) { @pressing.note_holders(pebbles) }

// A key or a button that's let go in another window is never reported.
task release_on_leaving {
  loop {
    await Window.wait_for(["blur"])
    release_all()
  }
}
