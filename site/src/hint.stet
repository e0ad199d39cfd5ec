// Chooses the line that says what's happening, and what to try next.
import ./hold { Progress }
import ./world/vent { Mood }

const broken_through = "The water has broken through somewhere new."
const keep_holding = "Keep holding. The water has to find another way up."
const none_to_wake = "There's no vent left to wake."

pub fn hint_for(moods: [Mood], progress: Progress, is_paused: Bool, is_flowing: Bool) -> Str {
  spec is_running = is_flowing and not is_paused
  claim (result == broken_through) == (is_running and progress == :broken_through)

  // Until then, a hold gets one of the other two, and nobody is told to wait for a vent that can't
  // come.
  spec is_waiting = is_running and moods.has(:covered) and progress != :broken_through
  claim (result == keep_holding) == (is_waiting and (moods.has(:asleep) or moods.has(:waking)))
  claim (result == none_to_wake)
    == (is_waiting and moods.all(mood => mood is :covered | :boiling | :plugged))

  if is_paused { return "The spring is paused. Press the bed to wake it." }
  if not is_flowing {
    return "With no flow, the sand settles. See how it has sorted itself."
  }

  if progress == :broken_through { return broken_through }
  if moods.has(:covered) {
    return if moods.has(:asleep) or moods.has(:waking) { keep_holding } else { none_to_wake }
  }

  if moods.is_empty() { return "The water is rising." }
  if moods.all(mood => mood == :plugged) { return "Stones have closed every way up. Drag one out." }

  if moods.has(:plugged) { return "A pebble has plugged a crack. You can drag it out." }
  if moods.has(:boiling) { return "Press and hold on a boiling vent." }
  "The water is feeling for a way up. A stronger flow breaks through sooner."
}

expect hint_for([:plugged, :plugged], :released, false, true).starts_with("Stones have closed")
expect hint_for([:plugged, :boiling], :released, false, true).starts_with("A pebble has plugged")
expect hint_for([:plugged, :covered], :waiting, false, true).contains("no vent left to wake")
expect hint_for([:plugged, :covered, :waking], :waiting, false, true).starts_with("Keep holding")
expect hint_for([:asleep, :waking], :released, false, true).starts_with("The water is feeling")
