// Steps that the tests of the spring and the engine share. They all count time in ticks.
import ./engine { Engine, advance, start }
import ./rules/bed { Spot }
import ./world/finger { Touch }
import ./world/spring { Spring, Strength, ticks_a_second, usual_strength }
import ./world/terrain { CrackCount, crack_x }
import ./world/vent { Mood }

pub const second = ticks_a_second

// One of the page's beds, with its first pebbles, after some time at Flow 50.
pub fn running_bed(cracks: CrackCount, seed: Int, ticks: Int = 6 * second) -> Engine {
  var engine = start(cracks, seed)
  advance(edit engine, ticks, usual_strength, [])
  engine
}

pub fn run(
  edit spring: Spring,
  ticks: Int,
  strength: Strength = usual_strength,
  touches: [Touch] = [],
) {
  for _ in 0..ticks { spring.tick(strength, touches) }
}

// Runs a tick at a time, and returns false if the ticks run out before `is_done`.
pub fn runs_until(
  edit engine: Engine,
  ticks: Int,
  touches: [Touch],
  is_done: fn(Engine) -> Bool,
  strength: Strength = usual_strength,
) -> Bool {
  for _ in 0..ticks {
    advance(edit engine, 1, strength, touches)
    if is_done(engine) { return true }
  }

  false
}

pub fn moods(spring: Spring) -> List<Mood> { spring.vents().map(vent => vent.mood) }

pub fn mood(engine: Engine, crack: Int) -> Mood { moods(engine.spring)[crack] }

pub fn pressures(engine: Engine) -> List<Int> { engine.spring.vents().map(vent => vent.pressure) }

pub fn middle(spring: Spring, pebble: Int) -> Spot { spring.pebbles[pebble].body.center }

pub fn touch_at(x: Int, y: Int, id: Int = 1) -> Touch { Touch { id, at: Spot { x, y } } }

// A press in the water over a crack.
pub fn over(crack: Int) -> Touch { touch_at(crack_x(crack), 60, id: crack) }
