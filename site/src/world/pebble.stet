// Pebbles, which rest on firm sand and sink through loose sand, until a burst throws them out.
import random { Rng }
import ../rules/bed { Bed, Spot }
import ./body { Body, others_than }
import ./finger { Touch }
import ./flight { Flight, Kick }
import ./grip { holder_of, let_go_if_released }
import ./obstacles { obstacles_in }
import ./water { Water }

// The effort that a pebble's weight gives in each tick.
const pull_of_gravity = 0.8

// A hard step can leave a pebble in debt with only water under it. It waits for 12 ticks at most.
const most_owed_in_water = 9.0

// `look` chooses its color and its markings, and `held_by` is the id of a touch.
pub data Pebble {
  body: Body,
  look: Int,
  held_by: Int? = none,
  flight: Flight? = none,
  // This is kept apart from its body's effort, so that a pull that gets nowhere leaves no trace.
  effort_in_pause: F64 = 0.0,
}

// It starts just above the picture, and falls in.
pub fn Pebble.new(x: Int, bed: Bed, edit rng: Rng) -> Pebble {
  half_width = 5 + rng.below(3)
  half_height = half_width - 1 - rng.below(2)
  center = Spot { x: x.clamp(half_width, bed.columns - 1 - half_width), y: -half_height - 1 }
  Pebble { body: Body { kind: :pebble, center, half_width, half_height }, look: rng.below(1000) }
}

pub fn bodies_of(pebbles: [Pebble]) -> List<Body> { pebbles.map(pebble => pebble.body) }

pub fn move_pebbles(
  edit pebbles: List<Pebble>,
  touches: [Touch],
  edit bed: Bed,
  fingers: [Body],
  water: Water,
  edit rng: Rng,
) {
  claim have_brought_their_cells(pebbles, bed, old pebbles, old bed)
  claim pebbles.size == old pebbles.size and pebbles.all(pebble => pebble.is_left_to_its_holder())

  for i in 0..pebbles.size {
    others = others_than(i, bodies_of(pebbles), fingers)
    pebbles[i].move(touches, edit bed, others, water, edit rng)
    mover = pebbles[i]
    if mover.flight is some(flight) and flight.is_rising() {
      pass_on_kick(edit pebbles, mover.body, flight)
    }
  }
}

// For one tick, it follows its hand, or else its flight, or else it sinks.
fn Pebble.move(
  edit self,
  touches: [Touch],
  edit bed: Bed,
  others: [Body],
  water: Water,
  edit rng: Rng,
) {
  claim @body.has_brought_its_cells(bed, old @body, old bed)
  claim @is_left_to_its_holder()
  claim before Flight.carry(_, _, _, _, _, _) { touches.all(touch => touch.id != old @held_by) }

  let_go_if_released(edit self, touches)
  if holder_of(self, touches) is some(touch) {
    @flight = none
    @body.pull_toward(touch.at, edit bed, others, water, edit rng)
    return
  }

  if edit @flight is some(flight) {
    flight.carry(edit @body, edit bed, others, water, edit rng)
    status = flight.status(@body)
    if status != :flying { @flight = none }

    // One that's got nowhere sinks at once, or the next kick would keep it where it is.
    if status != :stuck { return }
  }

  @sink(edit bed, others, water, edit rng)
}

fn Pebble.sink(edit self, edit bed: Bed, others: [Body], water: Water, edit rng: Rng) {
  claim @body.has_brought_its_cells(bed, old @body, old bed)

  @body.effort = min(@body.effort, 0.0) + pull_of_gravity
  if @body.effort < -most_owed_in_water and @has_only_water_under(bed) {
    @body.effort = -most_owed_in_water
  }

  if @body.effort <= 0.0 { return }

  // Firm sand under a third of its width is enough to bear it.
  is_borne = obstacles_in(bed, water, @body.cells_ahead(0, 1)).firm * 3 >= @body.half_width * 2
  if not is_borne and @body.push(0, 1, edit bed, others, water, edit rng) { return }

  // It rolls off a ledge or another pebble, and tips toward sand that's mostly loose.
  side = if rng.chance(0.5) { -1 } else { 1 }
  downhill = obstacles_in(bed, water, @body.cells_ahead(side, 1))
  if downhill.firm <= downhill.loose and rng.chance(0.3) {
    _ = @body.push(side, 1, edit bed, others, water, edit rng)
  }
}

fn Pebble.has_only_water_under(self, bed: Bed) -> Bool {
  @body.cells_ahead(0, 1).all(spot => bed.is_water(spot))
}

pub fn Pebble.launch(edit self, from: Int, ticks: Int) {
  if @held_by is none and @flight is none { @flight = Flight(@body, from, ticks) }
}

// A pebble that's rising takes with it any that lie on it. Each gets a whole shift at least, or
// that would die out on its way up a heap.
fn pass_on_kick(edit pebbles: List<Pebble>, stone: Body, flight: Flight) {
  ticks = max(flight.ticks_left, Kick.shift.ticks)
  for edit pebble in pebbles {
    if stone.bumps(pebble.body, 0, -1) { pebble.launch(flight.from, ticks) }
  }
}

pub spec fn Pebble.is_left_to_its_holder(self) -> Bool { @held_by is none or @flight is none }

pub spec fn pebbles_at(pebbles: [Pebble], spot: Spot) -> Int {
  pebbles.count(pebble => pebble.body.encloses(spot))
}

pub spec fn have_brought_their_cells(
  pebbles: [Pebble],
  bed: Bed,
  were: [Pebble],
  bed_was: Bed,
) -> Bool {
  bed.columns == bed_was.columns and every spot: Spot {
    if bed.has(spot) {
      bed.solidity(spot) - bed_was.solidity(spot)
        == pebbles_at(pebbles, spot) - pebbles_at(were, spot)
    }
  }
}
