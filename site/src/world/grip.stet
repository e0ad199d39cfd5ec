// How a touch takes hold of a pebble and lets go of it, in play or in a pause.
import ../rules/bed { Spot }
import ./body { Body }
import ./finger { Touch }
import ./pebble { Pebble, pebbles_at }

// A pebble is small, so a press that's this many cells beside it counts.
const reach = 3

pub fn is_in_reach(pebble: Pebble, spot: Spot) -> Bool { is_within(pebble, reach, spot) }

fn is_within(pebble: Pebble, margin: Int, spot: Spot) -> Bool {
  (half_width, half_height) = (pebble.body.half_width + margin, pebble.body.half_height + margin)
  Body { ..pebble.body, half_width, half_height }.covers(spot)
}

// Which pebble a press at `spot` picks up: the nearest in reach that isn't held already.
pub fn picked_at(pebbles: [Pebble], spot: Spot) -> Int? {
  claim if result is some(i) { 0 <= i < pebbles.size and pebbles[i].held_by is none }

  // A press that's on a pebble never takes one that it isn't on.
  claim every pressed in pebbles {
    if pressed.held_by is none and pressed.body.encloses(spot) {
      result is some(i) and pebbles[i].body.encloses(spot)
    }
  }

  for margin in 0..=reach {
    found = pebbles.find_where(pebble => pebble.held_by is none and is_within(pebble, margin, spot))
    if found is not none { return found }
  }

  none
}

// Gives a touch the pebble that it's on, unless it has one. Returns false if it's left with none.
pub fn pick_up(edit pebbles: List<Pebble>, touch: Touch) -> Bool {
  claim pebbles.size == old pebbles.size and every i in 0..pebbles.size {
    was = old pebbles[i]
    identical(pebbles[i], was)
      or (was.held_by is none
        and identical(pebbles[i], Pebble { ..was, held_by: touch.id, flight: none }))
  }

  claim every spot: Spot { pebbles_at(pebbles, spot) == pebbles_at(old pebbles, spot) }

  if pebbles.any(pebble => pebble.held_by == touch.id) { return true }
  i = picked_at(pebbles, touch.at) else return false
  pebbles[i].held_by = touch.id
  pebbles[i].flight = none
  true
}

pub fn holder_of(pebble: Pebble, touches: [Touch]) -> Touch? {
  touches.first_where(touch => touch.id == pebble.held_by)
}

pub fn let_go_if_released(edit pebble: Pebble, touches: [Touch]) {
  if holder_of(pebble, touches) is none { pebble.held_by = none }
}
