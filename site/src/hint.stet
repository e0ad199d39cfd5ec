// Chooses the line that says what's happening, and what to try next.
import ./world/vent { Mood }

const keep_holding = "Keep holding. The water has to find another way up."

pub fn hint_for(moods: [Mood], is_paused: Bool, is_flowing: Bool) -> Str {
  // Nobody is told to wait for a vent that can't come.
  claim if result == keep_holding {
    moods.has(:covered) and (moods.has(:asleep) or moods.has(:waking))
  }

  if is_paused { return "The spring is paused. Press the bed to wake it." }
  if not is_flowing {
    return "With no flow, the sand settles. See how it has sorted itself."
  }

  if moods.is_empty() { return "The water is rising." }
  if moods.all(mood => mood == :plugged) { return "Stones have closed every way up. Drag one out." }

  if moods.has(:covered) { return keep_holding }
  if moods.has(:plugged) { return "A pebble has plugged a crack. You can drag it out." }
  if moods.has(:boiling) { return "Press and hold on a boiling vent." }
  "The water is feeling for a way up. A stronger flow breaks through sooner."
}

expect hint_for([:plugged, :plugged], false, true).starts_with("Stones have closed")
expect hint_for([:plugged, :boiling], false, true).starts_with("A pebble has plugged")
expect hint_for([:plugged, :covered], false, true).starts_with("Keep holding")
expect hint_for([:asleep, :waking], false, true).starts_with("The water is feeling")
