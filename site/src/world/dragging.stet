// Dragging pebbles in a pause, when nothing else moves.
import random { Rng }
import ../rules/bed { Bed, Spot }
import ./body { Body, others_than }
import ./finger { Touch }
import ./grip { holder_of, let_go_if_released }
import ./pebble { Pebble, bodies_of, have_brought_their_cells, pebbles_at }
import ./water { Water }

// What can become of a pebble in one step of a pause.
pub spec fn is_next_in_pause(pebble: Pebble, was: Pebble, touches: [Touch]) -> Bool {
  if touches.any(touch => touch.id == was.held_by) {
    // It stays in its hand for as long as that's down.
    pebble.held_by == was.held_by and pebble.flight == was.flight
  } else if pebble.held_by is none {
    // One that nobody holds keeps its place, and the rest of any throw.
    identical(pebble, Pebble { ..was, held_by: none, effort_in_pause: 0.0 })
  } else {
    // One that's caught loses its throw.
    touches.any(touch => touch.id == pebble.held_by) and pebble.flight is none
  }
}

// Lets go of each pebble whose touch has ended, and forgets the effort that its pull still owed.
pub fn let_go_in_pause(edit pebbles: List<Pebble>, touches: [Touch]) {
  claim pebbles.size == old pebbles.size and every i in 0..pebbles.size {
    is_next_in_pause(pebbles[i], old pebbles[i], touches)
      and identical(pebbles[i].body, old pebbles[i].body)
  }

  claim every spot: Spot { pebbles_at(pebbles, spot) == pebbles_at(old pebbles, spot) }

  for edit pebble in pebbles {
    let_go_if_released(edit pebble, touches)
    if pebble.held_by is none { pebble.effort_in_pause = 0.0 }
  }
}

// Pulls each held pebble toward its hand, in a pause. Returns whether any has moved.
pub fn pull_held_pebbles(
  edit pebbles: List<Pebble>,
  touches: [Touch],
  edit bed: Bed,
  fingers: [Body],
  water: Water,
  edit rng: Rng,
) -> Bool {
  claim have_brought_their_cells(pebbles, bed, old pebbles, old bed)

  claim is_pulled_from(pebbles, old pebbles)
  claim result == any i in 0..pebbles.size { pebbles[i].body.center != old pebbles[i].body.center }
  claim result or bed.has_solids_of(old bed)
  claim if pebbles.all(pebble => pebble.held_by is none) {
    identical(bed, old bed) and identical(rng, old rng)
  }

  var has_moved = false
  for i in 0..pebbles.size {
    invariant every j in i..pebbles.size { identical(pebbles[j], old pebbles[j]) }

    touch = holder_of(pebbles[i], touches) else continue
    others = others_than(i, bodies_of(pebbles), fingers)
    if pull_in_pause(edit pebbles[i], touch.at, edit bed, others, water, edit rng) {
      has_moved = true
    }
  }

  has_moved
}

// Whether only the held pebbles have changed, and those only by being pulled.
pub spec fn is_pulled_from(pebbles: [Pebble], were: [Pebble]) -> Bool {
  pebbles.size == were.size and every i in 0..pebbles.size {
    (now, was) = (pebbles[i], were[i])
    if was.held_by is none {
      identical(now, was)
    } else {
      now.held_by == was.held_by and now.flight == was.flight
    }
  }
}

// Returns whether it has moved.
fn pull_in_pause(
  edit pebble: Pebble,
  goal: Spot,
  edit bed: Bed,
  others: [Body],
  water: Water,
  edit rng: Rng,
) -> Bool {
  claim pebble.body.has_brought_its_cells(bed, old pebble.body, old bed)
  claim result == (pebble.body.center != old pebble.body.center)
  claim result or (identical(pebble.body, old pebble.body) and bed.has_solids_of(old bed))
  claim pebble.held_by == old pebble.held_by and pebble.flight == old pebble.flight

  var pulled = Body { ..pebble.body, effort: pebble.effort_in_pause }
  pulled.pull_toward(goal, edit bed, others, water, edit rng)
  pebble.effort_in_pause = pulled.effort
  if pulled.center == pebble.body.center { return false }
  pebble.body = pulled
  true
}
