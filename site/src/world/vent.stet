// What's happening above each crack, for the page to report.
import ../rules/patch { patch_side }
import ./crack { patches_per_crack }
import ./pressure { Pressure }
import ./terrain
import ./water { Water, loose_enough }

pub type Mood = asleep | waking | boiling | covered | plugged

pub fn Mood.is_blocked(self) -> Bool { self is :covered | :plugged }

// `share` is how much of the water comes through this crack, in percent. `pressure` runs from 0 to
// 100 too.
pub data Vent { mood: Mood, share: Int, pressure: Int = 0, is_building: Bool = false }

pub fn read_vents(water: Water, pressures: [Pressure]) -> List<Vent> {
  cracks = pressures.size
  shares = percentages(List.filled_by(cracks, i => max(crack.intake(water.flow, i), 0)))
  List.filled_by(cracks, i => {
    mood = mood_of(water, i)
    is_building = mood.is_blocked() and water.forces.supply > 0 and pressures[i].has_room()
    Vent { mood, share: shares[i], pressure: pressures[i].percent(), is_building }
  })
}

pub fn mood_of(water: Water, number: Int) -> Mood {
  if water.forces.covers(number) { return :covered }
  if is_plugged(water, number) { return :plugged }

  // Even a sleeping vent has some loose sand just above its crack.
  if not is_loose_at(water, number, terrain.sand_top + 22) { return :asleep }
  if is_loose_at(water, number, terrain.sand_top + 10) { :boiling } else { :waking }
}

fn is_loose_at(water: Water, number: Int, y: Int) -> Bool {
  first = number * patches_per_crack
  water.looseness[first..first + patches_per_crack].any(
    column => column[y / patch_side] >= loose_enough
  )
}

// Only something solid can stop every drop.
pub fn is_plugged(water: Water, number: Int) -> Bool {
  water.forces.supply > 0 and crack.intake(water.flow, number) == 0
}

// Rounding each one alone could make them add up to 99 or 101, so this carries what's left over.
fn percentages(amounts: [Int]) -> List<Int> {
  claim result.size == amounts.size
  claim if amounts.sum() > 0 { result.sum() == 100 }

  whole = amounts.sum()
  if whole <= 0 { return List.filled(amounts.size, 0) }
  var shares = List<Int>(), left_over = whole / 2
  for done, amount in amounts {
    invariant 0 <= left_over < whole
    invariant shares.sum() * whole + left_over == 100 * amounts[..done].sum() + whole / 2

    due = 100 * amount + left_over
    shares.push(due.floor_div(whole))
    left_over = due.floor_mod(whole)
  }

  shares
}

expect percentages([1, 0, 1, 1]) == [33, 0, 34, 33]
expect percentages([0, 0]) == [0, 0]
