// Follows a hold, which lasts for as long as any vent is covered, to see if a new vent boils in it.
import ./world/vent { Mood }

pub type Progress = released | waiting | broken_through

pub type Hold {
  pub readonly progress: Progress = :released,
  // A hold begins between these two readings, and a vent that boils in either one isn't new. The
  // earlier is needed for the vent that gets covered, which may be uncovered before the hold ends.
  last_uncovered: List<Mood> = [],
  first_covered: List<Mood> = [],
  // Every reading since the hold began.
  readings: ProofOnly<List<List<Mood>>> = proof_only([]),
}
  claim (@progress == :released) == @readings.is_empty()
  claim if not @readings.is_empty() { @first_covered == @readings[0] }
  // The water has broken through exactly when a new vent has boiled at some time in this hold.
  claim (@progress == :broken_through) == any reading in @readings {
    any i in 0..reading.size {
      reading[i] == :boiling
        and @last_uncovered.get(i) != :boiling
        and @readings[0].get(i) != :boiling
    }
  }

pub fn Hold.new() -> Hold {
  claim result.progress == :released

  Hold {}
}

// Takes the next reading of the vents.
pub fn Hold.follow(edit self, moods: [Mood]) {
  claim if moods.has(:covered) {
    @readings == old @readings + [moods] and @last_uncovered == old @last_uncovered
  } else {
    @readings.is_empty() and @last_uncovered == moods
  }

  // A hold never inherits a breakthrough, and never takes one back.
  claim if old @progress == :released { @progress != :broken_through }
  claim if old @progress == :broken_through and moods.has(:covered) { @progress == :broken_through }

  if not moods.has(:covered) {
    self = Hold { last_uncovered: moods }
    return
  }

  if @progress == :released {
    @progress = :waiting
    @first_covered = moods
  }

  for i, mood in moods {
    was_boiling = @last_uncovered.get(i) == :boiling or @first_covered.get(i) == :boiling
    if mood == :boiling and not was_boiling { @progress = :broken_through }
  }

  @readings = proof_only(@readings + [moods])
}
