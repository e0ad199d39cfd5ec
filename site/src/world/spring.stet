// The whole spring, which moves on one tick at a time.
import random { Rng }
import ../rules/bed { Bed, Spot }
import ../rules/gap { has_wide_way_up }
import ../rules/patch { is_survey_of, patch_side }
import ../rules/way { is_sealed }
import ./bursts { follow_pressures, pay_for_jets }
import ./dragging { is_next_in_pause, let_go_in_pause, pull_held_pebbles }
import ./finger { Finger, Touch, fingers_at, move_fingers, presses_of }
import ./grip { pick_up }
import ./pebble { Pebble, move_pebbles, pebbles_at }
import ./pressure { Pressure, jets_of }
import ./shoving
import ./spending { is_next_pressure, spent_between }
import ./stirring
import ./terrain { CrackCount }
import ./vent { Vent, mood_of }
import ./water { Forces, Water }

pub const ticks_a_second = 60
const ticks_between_seeps = 4

// How hard the spring runs, in percent.
pub type Strength = Int where 0 <= it <= 100
pub const usual_strength: Strength = 50

// The flow that each percent of strength adds, for each crack in the bed.
const supply_per_percent = 20

pub type Spring {
  pub readonly cracks: CrackCount,
  pub readonly bed: Bed,
  pub readonly water: Water,
  pub readonly pressures: List<Pressure>,
  pub readonly pebbles: List<Pebble> = [],
  pub readonly fingers: List<Finger> = [],
  pub readonly ticks: Int = 0,
  rng: Rng,
  // The bed as it was laid, when nothing in it was solid but the bedrock.
  as_laid: ProofOnly<Bed>,
}
  claim @bed.columns == @cracks * terrain.columns_per_crack
  // Each solid cell belongs to the bedrock, or to one pebble or finger, and all of theirs are
  // solid.
  claim every spot: Spot {
    if @bed.has(spot) {
      @bed.solidity(spot)
        == @as_laid.solidity(spot) + pebbles_at(@pebbles, spot) + fingers_at(@fingers, spot)
    }
  }
  claim @water.is_kept_out_of(@bed)
  claim @pressures.size == @cracks
  claim every method { identical(@as_laid, old @as_laid) }
  // Nothing that's done to a spring changes its grains' counts, and only a tick or a drag changes
  // its bed or its water.
  claim every method { @bed.census() == old @bed.census() }
  claim every method except [tick, drag_pebbles] {
    identical(@water, old @water) and identical(@bed, old @bed)
  }
  claim every method except [tick] { identical(@pressures, old @pressures) }

// This is the third rule in the spec's own words, and holds for every spring at every moment.
pub proof fn no_water_passes_through_a_stone_or_a_finger(spring: Spring, spot: Spot) {
  require spring.bed.has(spot)

  spec is_still = spring.water.flow.is_still_at(spot.x / patch_side, spot.y / patch_side)
  claim every stone in spring.pebbles {
    if stone.body.encloses(spot) { is_still }
  }

  claim every digit in spring.fingers {
    if digit.body.encloses(spot) { is_still }
  }

  claim if spring.as_laid.is_solid(spot) { is_still }

  prove if spring.bed.is_solid(Spot { x: spot.x, y: spot.y }) { is_still }
}

pub fn Spring.new(cracks: CrackCount, seed: Int) -> Spring {
  claim identical(result.as_laid, result.bed)
  claim result.pressures.all(pressure => pressure.stored == 0)

  bed = terrain.lay_bed(cracks, seed)
  pressures = List.filled(cracks, Pressure())
  Spring {
    cracks,
    water: Water(bed),
    pressures,
    as_laid: proof_only(bed),
    bed,
    rng: random.new(seed),
  }
}

pub fn Spring.vents(self) -> List<Vent> { vent.read_vents(@water, @pressures) }

pub fn Spring.drop_pebble(edit self, x: Int) { @pebbles.push(Pebble(x, @bed, edit @rng)) }

pub fn Spring.boiling_columns(self) -> List<Int> {
  var columns = List<Int>()
  for i, found in @vents() {
    if found.mood == :boiling { columns.push(terrain.crack_x(i)) }
  }

  columns
}

// Drops a pebble near a boiling vent, or anywhere if there's none.
pub fn Spring.toss_pebble(edit self) {
  targets = @boiling_columns()
  target = @rng.choice(targets) else @rng.below(@bed.columns)
  miss = @rng.between(-4, 4)
  @drop_pebble(target + miss)
}

pub fn Spring.tick(edit self, strength: Strength, touches: [Touch] = []) {
  // These are the spring's three rules.
  claim @bed.census() == old @bed.census()
  claim @water.has_loosened_fairly(old @water.looseness, @bed)
  claim @water.is_kept_out_of(@bed)

  claim @ticks == old @ticks + 1
  claim @has_seeped_when_due(old self)
  claim @has_sent_its_supply(old self, strength)
  claim @has_paid_for_its_flow(old self)
  claim @has_kept_the_rules_of_pressure(old self, strength)
  claim @has_kept_its_pebbles(old self)

  // Grains are stirred by the spring's own water, and otherwise move only to make way for a body.
  claim before stirring.stir(_, stirrer, _, _) { identical(stirrer, old @water) }
  claim never uses Bed.swap except [stirring.stir, shoving.shove_grain]

  for touch in touches { @notice(touch) }

  // Pressure builds or bursts. A plug can't be told until there's been water for it to stop.
  is_running = strength > 0 and @water.forces.supply > 0
  if is_running {
    follow_pressures(edit @pressures, edit @pebbles, @water, strength)
  }

  jets = if is_running { jets_of(@pressures) } else { [] }

  // The fingers move, then the pebbles, and then the sand.
  move_fingers(edit @fingers, touches, edit @bed, pebble.bodies_of(@pebbles), @water, edit @rng)
  move_pebbles(edit @pebbles, touches, edit @bed, finger.bodies_of(@fingers), @water, edit @rng)
  stirring.stir(edit @bed, @water, @ticks, edit @rng)

  // The water finds its way round them.
  supply = @cracks * strength * supply_per_percent
  forces = Forces { supply, jets, presses: presses_of(@fingers) }
  if @ticks % ticks_between_seeps == 0 {
    @water.seep(@bed, forces)
  } else if jets != @water.forces.jets or not @water.avoids_solids(@bed) {
    @water.reroute(@bed, forces)
  }

  // The bursts pay for their jets, if those found a way up.
  spec unpaid = @pressures
  if is_running and @water.flow.total > 0 { pay_for_jets(edit @pressures) }
  @ticks += 1

  proof spending.what_is_paid_is_spent(old @pressures, unpaid, @pressures)
  prove @water.forces.jets == jets
  proof gap.a_wide_way_is_never_sealed(@water.patches, @bed)
}

// The 4 is written out, so that a slip in `ticks_between_seeps` breaks the proof.
spec fn Spring.is_due_to_seep(self) -> Bool { @ticks % 4 == 0 }

// Each patch loosens or settles in every fourth tick, and in no other. Sand is let off from
// loosening only where a finger really is.
spec fn Spring.has_seeped_when_due(self, was: Spring) -> Bool {
  if not was.is_due_to_seep() { return identical(@water.looseness, was.water.looseness) }
  is_survey_of(@water.patches, @bed)
    and @water.is_a_step_on(was.water.looseness, @water.looseness)
    and every press in @water.forces.presses { @fingers.any(digit => digit.body.center == press) }
}

// Every fourth tick, the whole supply is sent by whatever ways are open then. Until that tick, a
// change of strength may wait.
spec fn Spring.has_sent_its_supply(self, was: Spring, strength: Strength) -> Bool {
  (supply, sent) = (@cracks * strength * supply_per_percent, @water.forces.supply)
  if not was.is_due_to_seep() { return sent == supply or sent == was.water.forces.supply }
  is_open = not is_sealed(@water.patches) or has_wide_way_up(@bed)
  sent == supply and if is_open { @water.flow.total == supply + @flow_bought_since(was) }
}

// The flow beyond the usual supply is just what the spent pressure bought. If there's no way up,
// nothing flows and none is spent.
spec fn Spring.has_paid_for_its_flow(self, was: Spring) -> Bool {
  bought = @flow_bought_since(was)
  @water.flow.total == @water.forces.supply + bought
    or (is_sealed(@water.patches) and @water.flow.total == 0 and bought == 0)
}

// The 60 is written out, so that a slip in `pressure.flow_per_unit` breaks the proof.
spec fn Spring.flow_bought_since(self, was: Spring) -> Int {
  60 * spent_between(was.pressures, @pressures)
}

// Pressure moves by its rules while the spring runs, and otherwise not at all.
spec fn Spring.has_kept_the_rules_of_pressure(self, was: Spring, strength: Strength) -> Bool {
  if strength > 0 and was.water.forces.supply > 0 {
    has_way = @water.flow.total > 0
    every i in 0..@cracks {
      is_next_pressure(was.pressures[i], @pressures[i], strength, mood_of(was.water, i), has_way)
    }
  } else {
    identical(@pressures, was.pressures)
  }
}

// No pebble is lost, and none that someone holds is in flight.
spec fn Spring.has_kept_its_pebbles(self, was: Spring) -> Bool {
  @pebbles.size == was.pebbles.size and @pebbles.all(stone => stone.is_left_to_its_holder())
}

// A new touch picks up the pebble that it's on, or else brings down a finger.
fn Spring.notice(edit self, touch: Touch) {
  if not @has_finger_for(touch) and not pick_up(edit @pebbles, touch) {
    @fingers.push(Finger(touch, @bed))
  }
}

fn Spring.has_finger_for(self, touch: Touch) -> Bool {
  @fingers.any(finger => finger.touch.id == touch.id)
}

// In a pause, this takes the place of a tick. The hands move their pebbles as far as they would in
// one, and no time passes.
pub fn Spring.drag_pebbles(edit self, touches: [Touch]) {
  // The clock, the fingers and the pressures stand still, and no sand loosens or settles.
  claim identical(self, Spring {
    ..old self,
    bed: @bed,
    water: @water,
    pebbles: @pebbles,
    rng: @rng,
  })

  claim identical(@water.looseness, old @water.looseness) and @water.forces == old @water.forces
  claim never uses Bed.swap except [shoving.shove_grain]

  claim @pebbles.size == old @pebbles.size
  claim every i in 0..@pebbles.size { is_next_in_pause(@pebbles[i], old @pebbles[i], touches) }

  // The water's route changes only if a pebble has moved.
  claim if every i in 0..@pebbles.size { @pebbles[i].body.center == old @pebbles[i].body.center } {
    identical(@water, old @water)
  }

  // If no pebble is held now, then nothing but the holds has changed, not even the luck to come.
  claim if @pebbles.all(pebble => pebble.held_by is none) {
    identical(self, Spring { ..old self, pebbles: @pebbles })
  }

  let_go_in_pause(edit @pebbles, touches)
  for touch in touches {
    if not @has_finger_for(touch) { _ = pick_up(edit @pebbles, touch) }
  }

  digits = finger.bodies_of(@fingers)
  if pull_held_pebbles(edit @pebbles, touches, edit @bed, digits, @water, edit @rng) {
    // Even water that stands still has to go round a stone.
    forces = @water.forces
    @water.reroute(@bed, forces)
  }
}
