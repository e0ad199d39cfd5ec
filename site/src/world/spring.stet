// The whole spring, which moves on one tick at a time.
import random { Rng }
import ../rules/bed { Bed }
import ./pebble { Pebble }
import ./stirring
import ./terrain { CrackCount }
import ./water { Water }

pub const ticks_a_second = 60
const ticks_between_seeps = 4

// How hard the spring runs, in percent.
pub type Strength = Int where 0 <= it <= 100
pub const usual_strength: Strength = 50

pub type Spring {
  pub readonly cracks: CrackCount,
  pub readonly bed: Bed,
  pub readonly water: Water,
  pub readonly pebbles: List<Pebble> = [],
  pub readonly ticks: Int = 0,
  rng: Rng,
}

pub fn Spring.new(cracks: CrackCount, seed: Int) -> Spring {
  bed = terrain.lay_bed(cracks, seed)
  Spring { cracks, water: Water(bed), bed, rng: random.new(seed) }
}

fn Spring.supply(self, strength: Strength) -> Int { @cracks * strength * 24 }

pub fn Spring.drop_pebble(edit self, x: Int) { @pebbles.push(Pebble(x, edit @rng)) }

pub fn Spring.tick(edit self, strength: Strength) {
  for edit pebble in @pebbles { pebble.sink(edit @bed, @water, edit @rng) }
  stirring.stir(edit @bed, @water, @ticks, edit @rng)
  if @ticks % ticks_between_seeps == 0 {
    @water.seep(@bed, @supply(strength))
  } else if not @water.avoids_solids(@bed) {
    @water.reroute(@bed, @supply(strength))
  }

  @ticks += 1
}
