fn progress_through(readings: [[Mood; 3]]) -> List<Progress> {
  var hold = Hold(), seen = List<Progress>()
  for moods in readings {
    hold.follow(moods)
    seen.push(hold.progress)
  }

  seen
}

test "a breakthrough lasts until the hold ends, even if the new vent settles or is covered" {
  expect progress_through([
    [:asleep, :boiling, :asleep],
    [:waking, :covered, :asleep],
    [:boiling, :covered, :asleep],
    [:waking, :covered, :asleep],
    [:covered, :waking, :asleep],
    [:asleep, :waking, :asleep],
  ]) == [:released, :waiting, :broken_through, :broken_through, :broken_through, :released]
}

test "the vent that was covered first isn't new when it boils again under a second finger's hold" {
  expect progress_through([
    [:asleep, :boiling, :asleep],
    [:asleep, :covered, :asleep],
    [:covered, :covered, :asleep],
    [:covered, :boiling, :asleep],
  ]) == [:released, :waiting, :waiting, :waiting]
}

test "a vent that was boiling as the hold began isn't new when it falters and recovers" {
  expect progress_through([
    [:waking, :boiling, :boiling],
    [:boiling, :covered, :boiling],
    [:waking, :covered, :plugged],
    [:boiling, :covered, :boiling],
  ]) == [:released, :waiting, :waiting, :waiting]
}
