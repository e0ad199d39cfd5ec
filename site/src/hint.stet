// Chooses the line that says what's happening, and what to try next.
import ./hold { Progress }
import ./world/vent { Mood }

const broken_through = "The water has broken through somewhere new."
const keep_holding = "Keep holding. The water has to find another way up."
const none_to_wake = "There's no vent left to wake."
const all_plugged = "Stones have closed every way up. Drag one out."
const one_plugged = "A pebble has plugged a crack. You can drag it out."
const building = " Pressure is building."

pub fn hint_for(
  moods: [Mood],
  progress: Progress,
  is_paused: Bool,
  is_flowing: Bool,
  is_building: Bool,
) -> Text {
  // Pressure is spoken of just when it's building, and then only in these three hints.
  spec news = news_of(moods, progress, is_paused, is_flowing)
  claim if is_building and (news == none_to_wake or news == all_plugged or news == one_plugged) {
    result == news + building
  } else {
    result == news
  }

  // So nobody reads that it's building while the spring stands still, or with no vent blocked.
  claim if is_paused or not is_flowing or not moods.any(mood => mood is :covered | :plugged) {
    result == news
  }

  line = news_of(moods, progress, is_paused, is_flowing)
  if is_building and [none_to_wake, all_plugged, one_plugged].has(line) {
    line + building
  } else {
    line
  }
}

fn news_of(moods: [Mood], progress: Progress, is_paused: Bool, is_flowing: Bool) -> Str {
  spec is_running = is_flowing and not is_paused
  claim (result == broken_through) == (is_running and progress == :broken_through)

  // Until then, a hold gets one of the other two, and nobody is told to wait for a vent that can't
  // come.
  spec is_waiting = is_running and moods.has(:covered) and progress != :broken_through
  claim (result == keep_holding) == (is_waiting and (moods.has(:asleep) or moods.has(:waking)))
  claim (result == none_to_wake)
    == (is_waiting and moods.all(mood => mood is :covered | :boiling | :plugged))

  if is_paused {
    return "The spring is paused. Drag a pebble, or press the bed to wake it."
  }

  if not is_flowing {
    return "With no flow, the sand settles. See how it has sorted itself."
  }

  if progress == :broken_through { return broken_through }
  if moods.has(:covered) {
    return if moods.has(:asleep) or moods.has(:waking) { keep_holding } else { none_to_wake }
  }

  if moods.is_empty() { return "The water is rising." }
  if moods.all(mood => mood == :plugged) { return all_plugged }

  if moods.has(:plugged) { return one_plugged }
  if moods.has(:boiling) { return "Press and hold on a boiling vent." }
  "The water is feeling for a way up. A stronger flow breaks through sooner."
}

expect news_of([:plugged, :plugged], :released, false, true).starts_with("Stones have closed")
expect news_of([:plugged, :boiling], :released, false, true).starts_with("A pebble has plugged")
expect news_of([:plugged, :covered], :waiting, false, true).contains("no vent left to wake")
expect news_of([:plugged, :covered, :waking], :waiting, false, true).starts_with("Keep holding")
expect news_of([:asleep, :waking], :released, false, true).starts_with("The water is feeling")

expect hint_for([:plugged, :plugged], :released, false, true, true)
  .ends_with("out. Pressure is building.")

expect hint_for([:plugged, :boiling], :released, false, true, false).ends_with("drag it out.")
expect not hint_for([:plugged, :boiling], :released, true, true, true).contains("Pressure")
expect not hint_for([:plugged, :boiling], :released, false, false, true).contains("Pressure")
