// Turns presses, moves and releases into the touches that the spring feels in each frame.
import ./rules/bed { Spot }
import ./world/dragging { let_go_in_pause }
import ./world/finger { Touch }
import ./world/grip { pick_up }
import ./world/pebble { Pebble }

pub type Source = pointer(id: Int) | keyboard

pub type Hands {
  pub readonly held: Map<Source, Touch> = Map(),
  next_id: Int = 0,
  // A hand can move on or let go before the next tick, so each press is kept as it landed until the
  // spring has felt it.
  unfelt: List<Touch> = [],
}

pub fn Hands.new() -> Hands { Hands {} }

pub fn Hands.press(edit self, source: Source, at: Spot) {
  touch = Touch { id: @next_id, at }
  @next_id += 1
  @held[source] = touch
  @unfelt.push(touch)
}

pub fn Hands.move(edit self, source: Source, at: Spot) {
  if edit @held.get(source) is some(touch) { touch.at = at }
}

pub fn Hands.release(edit self, source: Source) { _ = @held.swap_remove(source) }

pub fn Hands.release_all(edit self) {
  @held.clear()
  @unfelt.clear()
}

// The touches that the spring is to feel next.
pub fn Hands.peek(self) -> List<Touch> {
  var touches = @unfelt
  for _, touch in @held {
    if not touches.any(other => other.id == touch.id) { touches.push(touch) }
  }

  touches
}

pub fn Hands.collect(edit self) -> List<Touch> {
  touches = @peek()
  @unfelt.clear()
  touches
}

// A paused spring feels only the presses that pick up a pebble. Any other waits for it to play.
pub fn Hands.note_holders(edit self, pebbles: [Pebble]) {
  @unfelt.retain(press => not pebbles.any(pebble => pebble.held_by == press.id))
}

// Whether a hand has one of the pebbles, or will as soon as a paused spring feels its press.
pub fn Hands.has_pebble(self, source: Source, take pebbles: List<Pebble>) -> Bool {
  touch = @held.get(source) else return false
  let_go_in_pause(edit pebbles, @peek())
  for press in @unfelt { _ = pick_up(edit pebbles, press) }
  pebbles.any(pebble => pebble.held_by == touch.id)
}
