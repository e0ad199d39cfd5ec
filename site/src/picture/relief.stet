// The height and the color of the bed's surface along the cut.
import ../rules/bed { Bed, Spot, rows }
import ../world/terrain { sand_top }
import ./pixels { Color }
import ./sand

// `level` is a row, so it grows downward.
pub data Ground { level: F64, color: Color }

pub fn Ground.toward(self, other: Ground, part: F64) -> Ground {
  Ground { level: @level + (other.level - @level) * part, color: @color.toward(other.color, part) }
}

// `growth` goes from 0 to 1 once the vent at column x has broken through.
pub data Crater { x: F64, growth: F64 = 0.0 }

pub type Relief { columns: List<Ground>, pub readonly craters: List<Crater> = [] }

pub fn Relief.new(columns: Size, ground: Ground) -> Relief {
  Relief { columns: List.filled(columns, ground) }
}

pub fn Relief.open_crater(edit self, x: F64) {
  if not @craters.any(crater => crater.x == x) { @craters.push(Crater { x }) }
}

// It follows the bed gently, which smooths the jumping of single grains into a simmer.
pub fn Relief.follow(edit self, bed: Bed) {
  for edit crater in @craters { crater.growth = min(crater.growth + 0.02, 1.0) }
  for x in 0..@columns.size {
    if ground_in_column(bed, x) is some(ground) { @columns[x] = @columns[x].toward(ground, 0.06) }
    around = (@column(x - 1).level + @column(x + 1).level) / 2.0
    @columns[x].level += 0.4 * (around - @columns[x].level)
  }
}

fn Relief.column(self, x: Int) -> Ground { @columns[x.clamp(0, @columns.size - 1)] }

pub fn Relief.at(self, x: F64) -> Ground {
  whole = x.floor().to_int_clamped()
  @column(whole).toward(@column(whole + 1), x - F64(whole))
}

// Spray doesn't count, so the ground begins where this many grains lie one under another.
const thickness = 4

// A geyser is thick enough to pass for ground, so nothing above this row counts.
const highest_ground = sand_top - 24

// It's none where a finger or a pebble hides the surface.
fn ground_in_column(bed: Bed, x: Int) -> Ground? {
  var run = 0, color = Color {}
  for y in highest_ground..rows {
    if bed.is_solid(Spot { x, y }) { return none }
    grain = bed.grain(Spot { x, y }) else {
      run = 0
      continue
    }

    run += 1
    color = color.toward(sand.color_of(grain.grade), 1.0 / F64(run * run))
    if run == thickness { return Ground { level: F64(y + 1 - thickness), color } }
  }

  none
}
