// A finger, which comes down from above for as long as someone presses on the picture.
import random { Rng }
import ../rules/bed { Bed, Spot }
import ./body { Body, others_than }
import ./obstacles { obstacles_in }
import ./terrain
import ./water { Water }

// A pointer that's down. Each press has an id of its own.
pub data Touch { id: Int, at: Spot }

pub const half_width = 10
const half_height = 12
const deepest_reach = terrain.sand_top + 38

// Even the briefest click pokes the bed.
const least_ticks = 40

pub data Finger { body: Body, touch: Touch, age: Int = 0, is_lifting: Bool = false }

pub fn Finger.new(touch: Touch, bed: Bed) -> Finger {
  center = Spot { x: within_walls(touch.at.x, bed), y: -half_height - 1 }
  Finger { body: Body { kind: :finger, center, half_width, half_height }, touch }
}

fn within_walls(x: Int, bed: Bed) -> Int { x.clamp(half_width, bed.columns - 1 - half_width) }

pub fn Finger.is_pressing(self) -> Bool {
  not @is_lifting and @body.bottom() > terrain.sand_top - 12
}

fn Finger.is_gone(self) -> Bool { @is_lifting and @body.bottom() < 0 }

pub fn bodies_of(fingers: [Finger]) -> List<Body> { fingers.map(finger => finger.body) }

// The middle of each fingertip that's pressing on the sand.
pub fn presses_of(fingers: [Finger]) -> List<Spot> {
  claim every press in result { fingers.any(finger => finger.body.center == press) }

  fingers.filter(finger => finger.is_pressing()).map(finger => finger.body.center)
}

fn Finger.follow(
  edit self,
  touches: [Touch],
  edit bed: Bed,
  others: [Body],
  water: Water,
  edit rng: Rng,
) {
  claim @body.has_brought_its_cells(bed, old @body, old bed)

  @age += 1
  if touches.first_where(touch => touch.id == @touch.id) is some(touch) {
    @touch = touch
  } else if @age >= least_ticks {
    @is_lifting = true
  }

  @body.pull_toward(@goal(bed, others, water), edit bed, others, water, edit rng)
}

fn Finger.goal(self, bed: Bed, others: [Body], water: Water) -> Spot {
  here = @body.center
  if @is_lifting { return Spot { x: here.x, y: -half_height - 1 } }
  lowest = deepest_reach - half_height
  wanted = Spot { x: within_walls(@touch.at.x, bed), y: min(@touch.at.y - half_height + 3, lowest) }

  // To go far, it climbs out of firm sand, since plowing through is slow.
  if (wanted.x - here.x).abs() > half_width {
    side = (wanted.x - here.x).clamp(-1, 1)
    beside = @body.cells_ahead(side, 0)
    is_walled_in = obstacles_in(bed, water, beside).firm > 1
      or beside.any(spot => bed.is_solid(spot))
      or not @body.moved(side, 0).has_headroom(bed, others)
    return if is_walled_in {
      here.moved(0, -4)
    } else {
      Spot { x: wanted.x, y: max(here.y, min(wanted.y, here.y + 1)) }
    }
  }

  // The tip goes to the pointer, and on down from there until it rests on firm sand.
  is_resting = obstacles_in(bed, water, @body.cells_ahead(0, 1)).firm > half_width
  Spot { x: wanted.x, y: (here.y + if is_resting { 0 } else { 5 }).clamp(wanted.y, lowest) }
}

pub spec fn fingers_at(fingers: [Finger], spot: Spot) -> Int {
  fingers.count(finger => finger.body.encloses(spot))
}

pub fn move_fingers(
  edit fingers: List<Finger>,
  touches: [Touch],
  edit bed: Bed,
  pebbles: [Body],
  water: Water,
  edit rng: Rng,
) {
  claim have_brought_their_cells(fingers, bed, old fingers, old bed)

  for i in 0..fingers.size {
    invariant have_brought_their_cells(fingers, bed, old fingers, old bed)

    others = others_than(i, bodies_of(fingers), pebbles)
    fingers[i].follow(touches, edit bed, others, water, edit rng)
  }

  fingers.retain(finger => not finger.is_gone())
}

spec fn have_brought_their_cells(
  fingers: [Finger],
  bed: Bed,
  were: [Finger],
  bed_was: Bed,
) -> Bool {
  bed.columns == bed_was.columns and every spot: Spot {
    if bed.has(spot) {
      bed.solidity(spot) - bed_was.solidity(spot)
        == fingers_at(fingers, spot) - fingers_at(were, spot)
    }
  }
}
