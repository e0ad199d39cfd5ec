// Pebbles, which rest on firm sand and sink through loose sand, until a burst throws them out.
import random { Rng }
import ../rules/bed { Bed, Spot }
import ./body { Body }
import ./finger { Touch }
import ./flight { Flight, Kick }
import ./obstacles { obstacles_in }
import ./water { Water }

// The effort that a pebble's weight gives in each tick.
const pull_of_gravity = 0.8

// A hard step can leave a pebble in debt with only water under it. It waits for 12 ticks at most.
const most_owed_in_water = 9.0

// `look` chooses its color and its markings, and `held_by` is the id of a touch.
pub data Pebble {
  body: Body,
  look: Int,
  held_by: Int? = none,
  flight: Flight? = none,
  // This is kept apart from its body's effort, so that a pull that gets nowhere leaves no trace.
  effort_in_pause: F64 = 0.0,
}

// It starts just above the picture, and falls in.
pub fn Pebble.new(x: Int, bed: Bed, edit rng: Rng) -> Pebble {
  half_width = 5 + rng.below(3)
  half_height = half_width - 1 - rng.below(2)
  center = Spot { x: x.clamp(half_width, bed.columns - 1 - half_width), y: -half_height - 1 }
  Pebble { body: Body { kind: :pebble, center, half_width, half_height }, look: rng.below(1000) }
}

// A pebble is small, so a press that's this many cells beside it counts.
const reach = 3

pub fn Pebble.is_near(self, spot: Spot) -> Bool { @is_within(reach, spot) }

fn Pebble.is_within(self, margin: Int, spot: Spot) -> Bool {
  (half_width, half_height) = (@body.half_width + margin, @body.half_height + margin)
  Body { ..@body, half_width, half_height }.covers(spot)
}

// Which pebble a press at `spot` picks up: the nearest in reach that isn't held already.
pub fn picked_at(pebbles: [Pebble], spot: Spot) -> Int? {
  claim if result is some(i) { 0 <= i < pebbles.size and pebbles[i].held_by is none }

  // A press that's on a pebble never takes one that it isn't on.
  claim every pressed in pebbles {
    if pressed.held_by is none and pressed.body.encloses(spot) {
      result is some(i) and pebbles[i].body.encloses(spot)
    }
  }

  for margin in 0..=reach {
    found = pebbles.find_where(pebble => pebble.held_by is none and pebble.is_within(margin, spot))
    if found is not none { return found }
  }

  none
}

// Gives a touch the pebble that it's on, unless it has one. Returns false if it's left with none.
pub fn pick_up(edit pebbles: List<Pebble>, touch: Touch) -> Bool {
  claim pebbles.size == old pebbles.size and every i in 0..pebbles.size {
    was = old pebbles[i]
    identical(pebbles[i], was)
      or (was.held_by is none
        and identical(pebbles[i], Pebble { ..was, held_by: touch.id, flight: none }))
  }

  claim every spot: Spot { pebbles_at(pebbles, spot) == pebbles_at(old pebbles, spot) }

  if pebbles.any(pebble => pebble.held_by == touch.id) { return true }
  i = picked_at(pebbles, touch.at) else return false
  pebbles[i].held_by = touch.id
  pebbles[i].flight = none
  true
}

// Lets go of each pebble whose touch has ended.
pub fn let_go(edit pebbles: List<Pebble>, touches: [Touch]) {
  claim pebbles.size == old pebbles.size and every i in 0..pebbles.size {
    pebbles[i].is_next_in_pause(old pebbles[i], touches)
      and identical(pebbles[i].body, old pebbles[i].body)
  }

  claim every spot: Spot { pebbles_at(pebbles, spot) == pebbles_at(old pebbles, spot) }

  for edit pebble in pebbles {
    if not touches.any(touch => touch.id == pebble.held_by) {
      pebble.held_by = none
      pebble.effort_in_pause = 0.0
    }
  }
}

fn Pebble.move(
  edit self,
  touches: [Touch],
  edit bed: Bed,
  others: [Body],
  water: Water,
  edit rng: Rng,
) {
  claim @body.has_brought_its_cells(bed, old @body, old bed)
  claim @is_left_to_its_holder()
  claim before Flight.carry(_, _, _, _, _, _) { touches.all(touch => touch.id != old @held_by) }

  if touches.first_where(touch => touch.id == @held_by) is some(touch) {
    @flight = none
    @body.pull_toward(touch.at, edit bed, others, water, edit rng)
    return
  }

  @held_by = none
  if edit @flight is some(flight) {
    flight.carry(edit @body, edit bed, others, water, edit rng)
    status = flight.status(@body)
    if status != :flying { @flight = none }

    // One that's got nowhere sinks at once, or the next kick would keep it where it is.
    if status != :stuck { return }
  }

  @sink(edit bed, others, water, edit rng)
}

pub spec fn Pebble.is_left_to_its_holder(self) -> Bool { @held_by is none or @flight is none }

pub fn Pebble.launch(edit self, from: Int, ticks: Int) {
  if @held_by is none and @flight is none { @flight = Flight(@body, from, ticks) }
}

// A pebble that's rising takes with it any that lie on it. Each gets a whole shift at least, or
// that would die out on its way up a heap.
fn pass_on_kick(edit pebbles: List<Pebble>, stone: Body, flight: Flight) {
  ticks = max(flight.ticks_left, Kick.shift.ticks)
  for edit pebble in pebbles {
    if stone.bumps(pebble.body, 0, -1) { pebble.launch(flight.from, ticks) }
  }
}

fn Pebble.sink(edit self, edit bed: Bed, others: [Body], water: Water, edit rng: Rng) {
  claim @body.has_brought_its_cells(bed, old @body, old bed)

  @body.effort = min(@body.effort, 0.0) + pull_of_gravity
  if @body.effort < -most_owed_in_water and @is_over_water(bed) {
    @body.effort = -most_owed_in_water
  }

  if @body.effort <= 0.0 { return }

  // Firm sand under a third of its width is enough to bear it.
  is_borne = obstacles_in(bed, water, @body.cells_ahead(0, 1)).firm * 3 >= @body.half_width * 2
  if not is_borne and @body.push(0, 1, edit bed, others, water, edit rng) { return }

  // It rolls off a ledge or another pebble, and tips toward sand that's mostly loose.
  side = if rng.chance(0.5) { -1 } else { 1 }
  downhill = obstacles_in(bed, water, @body.cells_ahead(side, 1))
  if downhill.firm <= downhill.loose and rng.chance(0.3) {
    _ = @body.push(side, 1, edit bed, others, water, edit rng)
  }
}

fn Pebble.is_over_water(self, bed: Bed) -> Bool {
  @body.cells_ahead(0, 1).all(spot => bed.is_water(spot))
}

pub spec fn pebbles_at(pebbles: [Pebble], spot: Spot) -> Int {
  pebbles.count(pebble => pebble.body.encloses(spot))
}

pub fn move_pebbles(
  edit pebbles: List<Pebble>,
  touches: [Touch],
  edit bed: Bed,
  fingers: [Body],
  water: Water,
  edit rng: Rng,
) {
  claim have_brought_their_cells(pebbles, bed, old pebbles, old bed)
  claim pebbles.size == old pebbles.size and pebbles.all(pebble => pebble.is_left_to_its_holder())

  for i in 0..pebbles.size {
    var others = pebbles.map(pebble => pebble.body) + fingers
    _ = others.remove(i)
    pebbles[i].move(touches, edit bed, others, water, edit rng)
    mover = pebbles[i]
    if mover.flight is some(flight) and flight.is_rising() {
      pass_on_kick(edit pebbles, mover.body, flight)
    }
  }
}

// What can become of a pebble in one step of a pause.
pub spec fn Pebble.is_next_in_pause(self, was: Pebble, touches: [Touch]) -> Bool {
  if touches.any(touch => touch.id == was.held_by) {
    // It stays in its hand for as long as that's down.
    @held_by == was.held_by and @flight == was.flight
  } else if @held_by is none {
    // One that nobody holds keeps its place, and the rest of any throw.
    identical(self, Pebble { ..was, held_by: none, effort_in_pause: 0.0 })
  } else {
    // One that's caught loses its throw.
    touches.any(touch => touch.id == @held_by) and @flight is none
  }
}

// Returns whether it has moved.
fn Pebble.pull_in_pause(
  edit self,
  goal: Spot,
  edit bed: Bed,
  others: [Body],
  water: Water,
  edit rng: Rng,
) -> Bool {
  claim @body.has_brought_its_cells(bed, old @body, old bed)
  claim result == (@body.center != old @body.center)
  claim result or (identical(@body, old @body) and bed.has_solids_of(old bed))
  claim @held_by == old @held_by and @flight == old @flight

  var pulled = Body { ..@body, effort: @effort_in_pause }
  pulled.pull_toward(goal, edit bed, others, water, edit rng)
  @effort_in_pause = pulled.effort
  if pulled.center == @body.center { return false }
  @body = pulled
  true
}

// Pulls each held pebble toward its hand, in a pause. Returns whether any has moved.
pub fn pull_held_pebbles(
  edit pebbles: List<Pebble>,
  touches: [Touch],
  edit bed: Bed,
  fingers: [Body],
  water: Water,
  edit rng: Rng,
) -> Bool {
  claim have_brought_their_cells(pebbles, bed, old pebbles, old bed)

  claim is_pulled_from(pebbles, old pebbles)
  claim result == any i in 0..pebbles.size { pebbles[i].body.center != old pebbles[i].body.center }
  claim result or bed.has_solids_of(old bed)
  claim if pebbles.all(pebble => pebble.held_by is none) {
    identical(bed, old bed) and identical(rng, old rng)
  }

  var has_moved = false
  for i in 0..pebbles.size {
    invariant every j in i..pebbles.size { identical(pebbles[j], old pebbles[j]) }

    touch = touches.first_where(touch => touch.id == pebbles[i].held_by) else continue
    var others = pebbles.map(pebble => pebble.body) + fingers
    _ = others.remove(i)
    if pebbles[i].pull_in_pause(touch.at, edit bed, others, water, edit rng) { has_moved = true }
  }

  has_moved
}

// Whether only the held pebbles have changed, and those only by being pulled.
pub spec fn is_pulled_from(pebbles: [Pebble], were: [Pebble]) -> Bool {
  pebbles.size == were.size and every i in 0..pebbles.size {
    (now, was) = (pebbles[i], were[i])
    if was.held_by is none {
      identical(now, was)
    } else {
      now.held_by == was.held_by and now.flight == was.flight
    }
  }
}

spec fn have_brought_their_cells(
  pebbles: [Pebble],
  bed: Bed,
  were: [Pebble],
  bed_was: Bed,
) -> Bool {
  bed.columns == bed_was.columns and every spot: Spot {
    if bed.has(spot) {
      bed.solidity(spot) - bed_was.solidity(spot)
        == pebbles_at(pebbles, spot) - pebbles_at(were, spot)
    }
  }
}
