// The whole spring, which moves on one tick at a time.
import random { Rng }
import ../rules/bed { Bed, Spot }
import ../rules/gap { has_wide_way_up }
import ../rules/patch { is_survey_of, patch_side }
import ../rules/way { is_sealed }
import ./bursts { follow_pressures }
import ./dragging { is_next_in_pause, let_go_in_pause, pull_held_pebbles }
import ./finger { Finger, Touch, fingers_at, move_fingers }
import ./grip { pick_up }
import ./pebble { Pebble, move_pebbles, pebbles_at }
import ./pressure { Pressure, jets_of }
import ./shoving
import ./spending {
  each_fall_is_what_was_due, is_next_pressure, none_is_spent_without_a_fall, spent_between,
}
import ./stirring
import ./terrain { CrackCount }
import ./vent { Vent, mood_of }
import ./water { Forces, Water }

pub const ticks_a_second = 60
const ticks_between_seeps = 4

// How hard the spring runs, in percent.
pub type Strength = Int where 0 <= it <= 100
pub const usual_strength: Strength = 50

// The flow that each percent of strength adds, for each crack in the bed.
const supply_per_percent = 20

pub type Spring {
  pub readonly cracks: CrackCount,
  pub readonly bed: Bed,
  pub readonly water: Water,
  pub readonly pressures: List<Pressure>,
  pub readonly pebbles: List<Pebble> = [],
  pub readonly fingers: List<Finger> = [],
  pub readonly ticks: Int = 0,
  rng: Rng,
  // The bed as it was laid, when nothing in it was solid but the bedrock.
  as_laid: ProofOnly<Bed>,
}
  claim @bed.columns == @cracks * terrain.columns_per_crack
  // Each solid cell belongs to the bedrock, or to one pebble or finger, and all of theirs are
  // solid.
  claim every spot: Spot {
    if @bed.has(spot) {
      @bed.solidity(spot)
        == @as_laid.solidity(spot) + pebbles_at(@pebbles, spot) + fingers_at(@fingers, spot)
    }
  }
  claim @water.is_kept_out_of(@bed)
  claim @pressures.size == @cracks
  claim every method { identical(@as_laid, old @as_laid) }
  // Nothing that's done to a spring changes its grains' counts, and only a tick or a drag changes
  // its bed or its water.
  claim every method { @bed.census() == old @bed.census() }
  claim every method except [tick, drag_pebbles] {
    identical(@water, old @water) and identical(@bed, old @bed)
  }
  claim every method except [tick] { identical(@pressures, old @pressures) }

// This is the third rule in the spec's own words, and holds for every spring at every moment.
pub proof fn no_water_passes_through_a_stone_or_a_finger(spring: Spring, spot: Spot) {
  require spring.bed.has(spot)

  spec is_still = spring.water.flow.is_still_at(spot.x / patch_side, spot.y / patch_side)
  claim every stone in spring.pebbles {
    if stone.body.encloses(spot) { is_still }
  }

  claim every digit in spring.fingers {
    if digit.body.encloses(spot) { is_still }
  }

  claim if spring.as_laid.is_solid(spot) { is_still }

  prove if spring.bed.is_solid(Spot { x: spot.x, y: spot.y }) { is_still }
}

pub fn Spring.new(cracks: CrackCount, seed: Int) -> Spring {
  claim identical(result.as_laid, result.bed)
  claim result.pressures.all(pressure => pressure.stored == 0)

  bed = terrain.lay_bed(cracks, seed)
  pressures = List.filled(cracks, Pressure())
  Spring {
    cracks,
    water: Water(bed),
    pressures,
    as_laid: proof_only(bed),
    bed,
    rng: random.new(seed),
  }
}

pub fn Spring.vents(self) -> List<Vent> { vent.read_vents(@water, @pressures) }

pub fn Spring.drop_pebble(edit self, x: Int) { @pebbles.push(Pebble(x, @bed, edit @rng)) }

pub fn Spring.boiling_columns(self) -> List<Int> {
  var columns = List<Int>()
  for i, found in @vents() {
    if found.mood == :boiling { columns.push(terrain.crack_x(i)) }
  }

  columns
}

// Drops a pebble near a boiling vent, or anywhere if there's none.
pub fn Spring.toss_pebble(edit self) {
  targets = @boiling_columns()
  target = @rng.choice(targets) else @rng.below(@bed.columns)
  miss = @rng.between(-4, 4)
  @drop_pebble(target + miss)
}

pub fn Spring.tick(edit self, strength: Strength, touches: [Touch] = []) {
  // These are the spring's three rules.
  claim @bed.census() == old @bed.census()
  claim @water.has_loosened_fairly(old @water.looseness, @bed)
  claim @water.is_kept_out_of(@bed)

  // Every burst is paid for. In every tick, the flow beyond the usual supply is just the pressure
  // that's spent, at one rate. If there's no way up, nothing flows and none is spent.
  claim @has_paid_for_its_flow(old @pressures)
  claim @water.forces.supply == @cracks * strength * supply_per_percent
    or (old @ticks % 4 != 0 and @water.forces.supply == old @water.forces.supply)

  // Pressure moves by its rules while the spring runs, and otherwise not at all.
  claim if strength > 0 and old @water.forces.supply > 0 {
    every i in 0..@cracks {
      is_next_pressure(
        old @pressures[i],
        @pressures[i],
        strength,
        mood_of(old @water, i),
        @water.flow.total > 0,
      )
    }
  } else {
    identical(@pressures, old @pressures)
  }

  // No pebble is lost, and none that someone holds is in flight.
  claim @pebbles.size == old @pebbles.size
    and @pebbles.all(pebble => pebble.is_left_to_its_holder())

  // Every fourth tick, the whole supply is sent by whatever ways are open then.
  spec is_fourth = old @ticks % 4 == 0
  claim @ticks == old @ticks + 1
  claim if is_fourth { is_survey_of(@water.patches, @bed) }
  claim if is_fourth and not is_sealed(@water.patches) { @is_flowing_at(strength, old @pressures) }
  claim if is_fourth and has_wide_way_up(@bed) { @is_flowing_at(strength, old @pressures) }

  // Those are the ticks in which each patch loosens or settles.
  claim if is_fourth {
    @water.is_a_step_on(old @water.looseness, @water.looseness)
  } else {
    identical(@water.looseness, old @water.looseness)
  }

  // Sand is let off from loosening only where a finger really is.
  claim if is_fourth {
    every press in @water.forces.presses { @fingers.any(digit => digit.body.center == press) }
  }

  // Grains are stirred by the spring's own water, and otherwise move only to make way for a body.
  claim before stirring.stir(_, stirrer, _, _) { identical(stirrer, old @water) }
  claim never uses Bed.swap except [stirring.stir, shoving.shove_grain]

  for touch in touches { @notice(touch) }

  // A plug can't be told until there's been water for it to stop.
  is_running = strength > 0 and @water.forces.supply > 0
  if is_running {
    follow_pressures(edit @pressures, edit @pebbles, @water, strength)
  }

  jets = if is_running { jets_of(@pressures) } else { [] }

  stones = @pebbles.map(pebble => pebble.body)
  move_fingers(edit @fingers, touches, edit @bed, stones, @water, edit @rng)
  digits = @fingers.map(finger => finger.body)
  move_pebbles(edit @pebbles, touches, edit @bed, digits, @water, edit @rng)
  stirring.stir(edit @bed, @water, @ticks, edit @rng)

  presses = @fingers.filter(finger => finger.is_pressing()).map(finger => finger.body.center)
  forces = Forces { supply: @cracks * strength * supply_per_percent, jets, presses }
  if @ticks % ticks_between_seeps == 0 {
    @water.seep(@bed, forces)
  } else if jets != @water.forces.jets or not @water.avoids_solids(@bed) {
    @water.reroute(@bed, forces)
  }

  prove @water.forces.jets == jets
  prove @water.flow.total == @water.forces.supply + jets.sum(jet => jet.flow)
    or (@water.flow.total == 0 and is_sealed(@water.patches))
  prove if is_running { @water.forces.supply > 0 }
  spec unpaid = @pressures
  if is_running and @water.flow.total > 0 {
    for edit pressure in @pressures { pressure.spend() }
    proof each_fall_is_what_was_due(old @pressures, unpaid, @pressures)
    prove jets.sum(jet => jet.flow) == 60 * spent_between(old @pressures, @pressures)
  } else {
    proof none_is_spent_without_a_fall(old @pressures, @pressures)
  }

  @ticks += 1
  proof gap.a_wide_way_is_never_sealed(@water.patches, @bed)
}

spec fn Spring.is_flowing_at(self, strength: Strength, before: [Pressure]) -> Bool {
  @water.flow.total
    == @cracks * strength * supply_per_percent + 60 * spent_between(before, @pressures)
}

spec fn Spring.has_paid_for_its_flow(self, before: [Pressure]) -> Bool {
  spent = spent_between(before, @pressures)
  @water.flow.total == @water.forces.supply + 60 * spent
    or (is_sealed(@water.patches) and @water.flow.total == 0 and spent == 0)
}

// A new touch picks up the pebble that it's on, or else brings down a finger.
fn Spring.notice(edit self, touch: Touch) {
  if not @has_finger_for(touch) and not pick_up(edit @pebbles, touch) {
    @fingers.push(Finger(touch, @bed))
  }
}

fn Spring.has_finger_for(self, touch: Touch) -> Bool {
  @fingers.any(finger => finger.touch.id == touch.id)
}

// In a pause, this takes the place of a tick. The hands move their pebbles as far as they would in
// one, and no time passes.
pub fn Spring.drag_pebbles(edit self, touches: [Touch]) {
  // The clock, the fingers and the pressures stand still, and no sand loosens or settles.
  claim identical(self, Spring {
    ..old self,
    bed: @bed,
    water: @water,
    pebbles: @pebbles,
    rng: @rng,
  })

  claim identical(@water.looseness, old @water.looseness) and @water.forces == old @water.forces
  claim never uses Bed.swap except [shoving.shove_grain]

  claim @pebbles.size == old @pebbles.size
  claim every i in 0..@pebbles.size { is_next_in_pause(@pebbles[i], old @pebbles[i], touches) }

  // The water's route changes only if a pebble has moved.
  claim if every i in 0..@pebbles.size { @pebbles[i].body.center == old @pebbles[i].body.center } {
    identical(@water, old @water)
  }

  // If no pebble is held now, then nothing but the holds has changed, not even the luck to come.
  claim if @pebbles.all(pebble => pebble.held_by is none) {
    identical(self, Spring { ..old self, pebbles: @pebbles })
  }

  let_go_in_pause(edit @pebbles, touches)
  for touch in touches {
    if not @has_finger_for(touch) { _ = pick_up(edit @pebbles, touch) }
  }

  digits = @fingers.map(finger => finger.body)
  if pull_held_pebbles(edit @pebbles, touches, edit @bed, digits, @water, edit @rng) {
    // Even water that stands still has to go round a stone.
    forces = @water.forces
    @water.reroute(@bed, forces)
  }
}
