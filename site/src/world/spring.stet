// The whole spring, which moves on one tick at a time.
import random { Rng }
import ../rules/bed { Bed, Spot }
import ../rules/gap { has_wide_way_up }
import ../rules/patch { is_survey_of, patch_side }
import ../rules/way { is_sealed }
import ./body
import ./finger { Finger, Touch, fingers_at, move_fingers }
import ./pebble { Pebble, is_plug_held, move_pebbles, pebbles_at, picked_at, shove_plug }
import ./pressure { Pressure }
import ./stirring
import ./terrain { CrackCount }
import ./vent { Vent }
import ./water { Forces, Water }

pub const ticks_a_second = 60
const ticks_between_seeps = 4

// How hard the spring runs, in percent.
pub type Strength = Int where 0 <= it <= 100
pub const usual_strength: Strength = 50

// The flow that each percent of strength adds, for each crack in the bed.
const supply_per_percent = 20

pub type Spring {
  pub readonly cracks: CrackCount,
  pub readonly bed: Bed,
  pub readonly water: Water,
  pub readonly pressures: List<Pressure>,
  pub readonly pebbles: List<Pebble> = [],
  pub readonly fingers: List<Finger> = [],
  pub readonly ticks: Int = 0,
  rng: Rng,
  // The bed as it was laid, when nothing in it was solid but the bedrock.
  as_laid: ProofOnly<Bed>,
}
  claim @bed.columns == @cracks * terrain.columns_per_crack
  // Each solid cell belongs to the bedrock, or to one pebble or finger, and all of theirs are
  // solid.
  claim every spot: Spot {
    if @bed.has(spot) {
      @bed.solidity(spot)
        == @as_laid.solidity(spot) + pebbles_at(@pebbles, spot) + fingers_at(@fingers, spot)
    }
  }
  claim @water.is_kept_out_of(@bed)
  claim every method { identical(@as_laid, old @as_laid) }
  // Nothing that's done to a spring changes its grains' counts, and only a tick changes its bed or
  // its water.
  claim every method { @bed.census() == old @bed.census() }
  claim every method except [tick] { identical(@water, old @water) and identical(@bed, old @bed) }

// This is the third rule in the spec's own words, and holds for every spring at every moment.
pub proof fn no_water_passes_through_a_stone_or_a_finger(spring: Spring, spot: Spot) {
  require spring.bed.has(spot)

  spec is_still = spring.water.flow.is_still_at(spot.x / patch_side, spot.y / patch_side)
  claim every stone in spring.pebbles {
    if stone.body.encloses(spot) { is_still }
  }

  claim every digit in spring.fingers {
    if digit.body.encloses(spot) { is_still }
  }

  claim if spring.as_laid.is_solid(spot) { is_still }

  prove if spring.bed.is_solid(Spot { x: spot.x, y: spot.y }) { is_still }
}

pub fn Spring.new(cracks: CrackCount, seed: Int) -> Spring {
  claim identical(result.as_laid, result.bed)

  bed = terrain.lay_bed(cracks, seed)
  pressures = List.filled(cracks, Pressure())
  Spring {
    cracks,
    water: Water(bed),
    pressures,
    as_laid: proof_only(bed),
    bed,
    rng: random.new(seed),
  }
}

pub fn Spring.vents(self) -> List<Vent> { vent.read_vents(@water, @pressures) }

pub fn Spring.drop_pebble(edit self, x: Int) { @pebbles.push(Pebble(x, @bed, edit @rng)) }

pub fn Spring.boiling_columns(self) -> List<Int> {
  var columns = List<Int>()
  for i, found in @vents() {
    if found.mood == :boiling { columns.push(terrain.crack_x(i)) }
  }

  columns
}

// Drops a pebble near a boiling vent, or anywhere if there's none.
pub fn Spring.toss_pebble(edit self) {
  targets = @boiling_columns()
  target = @rng.choice(targets) else @rng.below(@bed.columns)
  miss = @rng.between(-4, 4)
  @drop_pebble(target + miss)
}

pub fn Spring.tick(edit self, strength: Strength, touches: [Touch] = []) {
  // These are the spring's three rules.
  claim @bed.census() == old @bed.census()
  claim @water.has_loosened_fairly(old @water.looseness, @bed)
  claim @water.is_kept_out_of(@bed)

  // Every fourth tick, the whole supply is sent by whatever ways are open then.
  spec is_fourth = old @ticks % 4 == 0
  claim @ticks == old @ticks + 1
  claim if is_fourth { is_survey_of(@water.patches, @bed) }
  claim if is_fourth and not is_sealed(@water.patches) { @is_flowing_at(strength) }
  claim if is_fourth and has_wide_way_up(@bed) { @is_flowing_at(strength) }

  // Those are the ticks in which each patch loosens or settles.
  claim if is_fourth {
    @water.is_a_step_on(old @water.looseness, @water.looseness)
  } else {
    identical(@water.looseness, old @water.looseness)
  }

  // Sand is let off from loosening only where a finger really is.
  claim if is_fourth {
    every press in @water.forces.presses { @fingers.any(digit => digit.body.center == press) }
  }

  // Grains are stirred by the spring's own water, and otherwise move only to make way for a body.
  claim before stirring.stir(_, stirrer, _, _) { identical(stirrer, old @water) }
  claim never uses Bed.swap except [stirring.stir, body.clear]

  for touch in touches { @notice(touch) }

  // A plug can't be told until there's been water for it to stop.
  is_running = strength > 0 and @water.forces.supply > 0
  if is_running { @follow_pressures(strength) }
  jets = if is_running { @pressures.filter_map(pressure => pressure.jet()) } else { [] }

  stones = @pebbles.map(pebble => pebble.body)
  move_fingers(edit @fingers, touches, edit @bed, stones, @water, edit @rng)
  digits = @fingers.map(finger => finger.body)
  move_pebbles(edit @pebbles, touches, edit @bed, digits, @water, edit @rng)
  stirring.stir(edit @bed, @water, @ticks, edit @rng)

  presses = @fingers.filter(finger => finger.is_pressing()).map(finger => finger.body.center)
  forces = Forces { supply: @cracks * strength * supply_per_percent, jets, presses }
  if @ticks % ticks_between_seeps == 0 {
    @water.seep(@bed, forces)
  } else if jets != @water.forces.jets or not @water.avoids_solids(@bed) {
    @water.reroute(@bed, forces)
  }

  if is_running and @water.flow.total > 0 {
    for edit pressure in @pressures { pressure.spend() }
  }

  @ticks += 1
  proof gap.a_wide_way_is_never_sealed(@water.patches, @bed)
}

spec fn Spring.is_flowing_at(self, strength: Strength) -> Bool {
  @water.flow.total == @cracks * strength * supply_per_percent
}

fn Spring.follow_pressures(edit self, strength: Strength) {
  moods = @vents().map(found => found.mood)
  for i in 0..@cracks {
    // A vent that's covered may be plugged as well.
    is_plugged = vent.is_plugged(@water, i)
    is_held = is_plugged and is_plug_held(@pebbles, i)
    @pressures[i].follow(strength, moods, i, is_plug_held: is_held)
    if is_plugged and @pressures[i].shove(moods[i], i, @water.flow.total == 0) is some(shove) {
      shove_plug(edit @pebbles, i, shove)
    }
  }
}

// A new touch picks up the pebble that it's on, or else brings down a finger.
fn Spring.notice(edit self, touch: Touch) {
  if @fingers.any(finger => finger.touch.id == touch.id) { return }
  if @pebbles.any(pebble => pebble.held_by == touch.id) { return }
  if picked_at(@pebbles, touch.at) is some(i) {
    @pebbles[i].held_by = touch.id
  } else {
    @fingers.push(Finger(touch, @bed))
  }
}
