// The whole spring, which moves on one tick at a time.
import random { Rng }
import ../rules/bed { Bed }
import ./stirring
import ./terrain { CrackCount }
import ./water { Water }

pub const ticks_a_second = 60
const ticks_between_seeps = 4

// How hard the spring runs, in percent.
pub type Strength = Int where 0 <= it <= 100
pub const usual_strength: Strength = 50

pub type Spring {
  pub readonly cracks: CrackCount,
  pub readonly bed: Bed,
  pub readonly water: Water,
  pub readonly ticks: Int = 0,
  rng: Rng,
}

pub fn Spring.new(cracks: CrackCount, seed: Int) -> Spring {
  bed = terrain.lay_bed(cracks, seed)
  Spring { cracks, water: Water(bed), bed, rng: random.new(seed) }
}

fn Spring.supply(self, strength: Strength) -> Int { @cracks * strength * 24 }

pub fn Spring.tick(edit self, strength: Strength) {
  if @ticks % ticks_between_seeps == 0 { @water.seep(@bed, @supply(strength)) }
  stirring.stir(edit @bed, @water, @ticks, edit @rng)
  @ticks += 1
}
