// Who is pressing on the bed, and where.
import ./rules/bed { Spot }
import ./world/finger { Touch }

pub type Source = pointer(id: Int) | keyboard

var held = Map<Source, Touch>()
var next_id = 0

// A quick click can be over before the next tick, so each press is kept until the spring has felt
// it.
var unfelt: List<Touch> = []

pub live is_any_held = not @held.is_empty()

pub fn is_held(source: Source) -> Bool { @held.has(source) }

pub fn press(source: Source, at: Spot) {
  touch = Touch { id: @next_id, at }
  @next_id += 1
  @held[source] = touch
  @unfelt.push(touch)
}

pub fn move(source: Source, at: Spot) {
  if edit @held.get(source) is some(touch) { touch.at = at }
}

pub fn release(source: Source) { _ = @held.swap_remove(source) }

pub fn release_all() {
  @held.clear()
  @unfelt.clear()
}

// The touches for the spring's next tick.
pub fn collect() -> List<Touch> {
  var touches = @held.values()
  for touch in @unfelt {
    if not touches.any(other => other.id == touch.id) { touches.push(touch) }
  }

  @unfelt.clear()
  touches
}

// A key or a button that's let go in another window is never reported.
task release_on_leaving {
  loop {
    await Window.wait_for(["blur"])
    release_all()
  }
}
