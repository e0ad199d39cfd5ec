// The path of a pebble that a burst has kicked: up out of the sand, and then over to one side.
import random { Rng }
import ../rules/bed { Bed }
import ./body { Body }
import ./terrain { crack_top, sand_top }
import ./water { Water }

// How many ticks the water drives a pebble for. A shift lifts it off its crack, and no farther.
pub table Kick | ticks: Int {
  shift        | 4
  throw        | 150
}

// In cells a tick. Out of the sand it slows, and this many ticks later it has stopped rising.
const speed = 2
const ticks_to_peak = 24

// A kick takes a tick to pass to each pebble of a heap, so a flight that's held up goes on trying.
const most_ticks_stuck = 12

// `from` is the crack's column. The pebble lands `distance` cells to the left of that if `side` is
// -1, or to the right if it's 1.
pub data Flight {
  from: Int,
  side: Int,
  distance: Int,
  ticks_left: Int,
  ticks_out: Int = 0,
  ticks_stuck: Int = 0,
}

// A pebble goes to the side that it's on already, which keeps a heap from tangling. It lands about
// halfway to the next crack, and smaller ones go farther, so that they don't all pile up.
pub fn Flight.new(stone: Body, from: Int, ticks: Int) -> Flight {
  side = if stone.center.x < from { -1 } else { 1 }
  Flight {
    from,
    side,
    distance: 51 - 2 * (stone.half_width + stone.half_height),
    ticks_left: ticks,
  }
}

fn Flight.is_in_sand(self) -> Bool { @ticks_out == 0 }

pub fn Flight.is_rising(self) -> Bool { @ticks_out < ticks_to_peak }

fn Flight.has_arrived(self, stone: Body) -> Bool { (stone.center.x - @from) * @side >= @distance }

// A flight that has ended is `stuck` if its last tick got the pebble nowhere.
pub type Status = flying | finished | stuck

pub fn Flight.status(self, stone: Body) -> Status {
  has_ended = @ticks_left <= 0
    or @ticks_stuck >= most_ticks_stuck
    or (@has_arrived(stone) and not @is_rising())
  if not has_ended { :flying } else if @ticks_stuck > 0 { :stuck } else { :finished }
}

// How far it has risen this many ticks after leaving the sand.
fn height_after(ticks: Int) -> Int {
  slowing = min(ticks, ticks_to_peak)
  speed * slowing - speed * slowing * slowing / (2 * ticks_to_peak)
}

// Moves a pebble for one tick. No sand slows it, but it stops at anything solid, as any body does.
pub fn Flight.carry(
  edit self,
  edit stone: Body,
  edit bed: Bed,
  others: [Body],
  water: Water,
  edit rng: Rng,
) {
  claim stone.has_brought_its_cells(bed, old stone, old bed)

  start = stone.center
  @ticks_left -= 1
  var steps = speed
  if not @is_in_sand() or stone.bottom() < sand_top - 8 {
    steps = height_after(@ticks_out + 1) - height_after(@ticks_out)
    @ticks_out += 1
    if others.any(other => other.kind == :finger and stone.bumps(other, @side, 0)) {
      @side = -@side
    }

    if not @has_arrived(stone) { _ = stone.push(@side, 0, edit bed, others, water, edit rng) }
  }

  for _ in 0..steps { @climb(edit stone, edit bed, others, water, edit rng) }
  stone.effort = 0.0
  @ticks_stuck = if stone.center == start { @ticks_stuck + 1 } else { 0 }
}

// Takes a step up, or slides along whatever is above it. It never leaves the top of the picture.
fn Flight.climb(
  self,
  edit stone: Body,
  edit bed: Bed,
  others: [Body],
  water: Water,
  edit rng: Rng,
) {
  claim stone.has_brought_its_cells(bed, old stone, old bed)

  if stone.center.y <= stone.half_height { return }

  // A crack's walls are ragged, so the way out of one is by its middle.
  is_in_crack = stone.center.y >= crack_top
  side = if is_in_crack and stone.center.x != @from {
    (@from - stone.center.x).clamp(-1, 1)
  } else {
    @side
  }

  ways = [(0, -1), (side, -1), (-side, -1), (side, 0)]
  _ = stone.push_any(ways, edit bed, others, water, edit rng)
}
