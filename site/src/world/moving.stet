// How a body moves through the bed, a cell at a time, and the effort that this takes.
part of body

// A step through water takes 1 effort, and each grain in the way adds to that.
const effort_per_loose_grain = 0.3
const effort_per_firm_grain = 2.5

// The effort that a hand gives in each tick.
const strength_of_hand = 6.0

// Whether the cells that it has entered have turned solid, those that it has left have stopped
// being solid, and no others have done either.
pub spec fn Body.has_brought_its_cells(self, bed: Bed, was: Body, bed_was: Bed) -> Bool {
  bed.columns == bed_was.columns and every spot: Spot {
    if bed.has(spot) {
      bed.solidity(spot) - bed_was.solidity(spot) == Int(@encloses(spot)) - Int(was.encloses(spot))
    }
  }
}

// The bodies that the one at `peers[mover]` may meet: the rest of its kind, and all of the other.
pub fn others_than(mover: Int, take peers: List<Body>, other_kind: [Body]) -> List<Body> {
  _ = peers.remove(mover)
  peers + other_kind
}

// Moves for one tick as a hand would move it: fast through water, and slowly through firm sand.
pub fn Body.pull_toward(
  edit self,
  goal: Spot,
  edit bed: Bed,
  others: [Body],
  water: Water,
  edit rng: Rng,
) {
  claim @has_brought_its_cells(bed, old self, old bed)
  claim @has_shape_of(old self)

  @effort = min(@effort, 0.0) + strength_of_hand
  while @effort > 0.0 and @center != goal {
    if not @push_any(@ways_toward(goal), edit bed, others, water, edit rng) { return }
  }
}

// The steps that a hand may pull it by, from the best to the worst.
fn Body.ways_toward(self, goal: Spot) -> List<(Int, Int)> {
  dx: Int = (goal.x - @center.x).clamp(-1, 1)
  dy: Int = (goal.y - @center.y).clamp(-1, 1)
  var ways: List<(Int, Int)> = [(dx, dy)]

  // It slides along whatever is in its way.
  if dx != 0 and dy != 0 { ways.extend([(dx, 0), (0, dy)]) }

  // A crack's walls are ragged, so on its way up one it slips to either side.
  if dy < 0 and @center.y >= crack_top { ways.extend([(-1, -1), (1, -1)]) }

  ways
}

// Takes the first of these steps that it can, and returns false if it can take none.
pub fn Body.push_any(
  edit self,
  ways: [(Int, Int)],
  edit bed: Bed,
  others: [Body],
  water: Water,
  edit rng: Rng,
) -> Bool {
  claim @has_brought_its_cells(bed, old self, old bed)
  claim @has_shape_of(old self)

  for (dx, dy) in ways {
    if @push(dx, dy, edit bed, others, water, edit rng) { return true }
  }

  false
}

// Takes a step if it can, and pays for it.
pub fn Body.push(
  edit self,
  dx: Int,
  dy: Int,
  edit bed: Bed,
  others: [Body],
  water: Water,
  edit rng: Rng,
) -> Bool {
  claim @has_brought_its_cells(bed, old self, old bed)
  claim @has_shape_of(old self)

  if not @moved(dx, dy).has_headroom(bed, others) { return false }
  grains = obstacles_in(bed, water, @cells_ahead(dx, dy))
  if not @step(edit bed, dx, dy, edit rng) { return false }
  @effort -= 1.0
    + effort_per_loose_grain * F64(grains.loose)
    + effort_per_firm_grain * F64(grains.firm)
  true
}

// There are no cells above the picture to keep bodies apart, or between the walls, and one that
// strayed there could be wedged on its way in. So a body that's across the top edge needs its whole
// width to itself, and any that's behind it waits out of sight.
pub fn Body.has_headroom(self, bed: Bed, others: [Body]) -> Bool {
  if not (@half_width <= @center.x < bed.columns - @half_width) { return false }
  not @is_across_top() or not others.any(other => {
    other.is_across_top() and (other.center.x - @center.x).abs() <= other.half_width + @half_width
  })
}

// Whether it's partly in the picture and partly above it.
fn Body.is_across_top(self) -> Bool {
  @bottom() >= 0 and (@kind == :finger or @center.y < @half_height)
}

// Returns false, and stays where it is, if something solid is in the way.
fn Body.step(edit self, edit bed: Bed, dx: Int, dy: Int, edit rng: Rng) -> Bool {
  claim @has_brought_its_cells(bed, old self, old bed)
  claim @has_shape_of(old self)

  after = @moved(dx, dy)
  ahead = @cells_ahead(dx, dy)
  if ahead.any(spot => bed.is_solid(spot)) { return false }
  for spot in ahead {
    if not shove_grain(edit bed, spot, self, after, edit rng) { return false }
  }

  fill_all(edit bed, ahead)
  vacate_all(edit bed, @cells_outside(after))
  self = after
  true
}

fn fill_all(edit bed: Bed, spots: [Spot]) {
  claim bed.columns == old bed.columns
  claim every cell: Spot {
    bed.solidity(cell) == (old bed).solidity(cell) + Int(spots.has(cell))
  }

  for spot in spots { bed.fill(spot) }
}

fn vacate_all(edit bed: Bed, spots: [Spot]) {
  claim bed.columns == old bed.columns
  claim every cell: Spot {
    bed.solidity(cell) == (old bed).solidity(cell) - Int(spots.has(cell))
  }

  for spot in spots { bed.vacate(spot) }
}
