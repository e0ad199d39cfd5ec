// Steers all the cracks' pressures through a tick, with the plugs that their bursts kick.
import ../rules/bed { Spot }
import ./pebble { Pebble, pebbles_at }
import ./plugs { is_plug_held, kick_plug }
import ./pressure { Pressure }
import ./spring { Strength }
import ./vent { mood_of }
import ./water { Water }

// Each crack builds for a tick, or begins or steers a burst.
pub fn follow_pressures(
  edit pressures: List<Pressure>,
  edit pebbles: List<Pebble>,
  water: Water,
  strength: Strength,
) {
  claim pressures.size == old pressures.size
  claim every i in 0..pressures.size {
    pressures[i].has_followed(old pressures[i], strength, mood_of(water, i))
  }

  claim every spot: Spot { pebbles_at(pebbles, spot) == pebbles_at(old pebbles, spot) }

  moods = List.filled_by(pressures.size, i => mood_of(water, i))
  for i in 0..pressures.size {
    // A vent that's covered may be plugged as well.
    is_plugged = vent.is_plugged(water, i)
    is_held = is_plugged and is_plug_held(pebbles, i)
    pressures[i].follow(strength, moods, i, is_plug_held: is_held)
    if is_plugged and pressures[i].kick(moods[i], i, water.flow.total == 0) is some(kick) {
      kick_plug(edit pebbles, i, kick)
    }
  }
}

pub fn pay_for_jets(edit pressures: List<Pressure>) {
  claim pressures.size == old pressures.size
  claim every i in 0..pressures.size { pressures[i].has_paid(old pressures[i]) }

  for edit pressure in pressures { pressure.spend() }
}
