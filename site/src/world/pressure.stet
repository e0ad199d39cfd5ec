// The pressure behind a blocked vent, and the bursts that spend it.
import ./seepage { Jet }
import ./spring { Strength }
import ./vent { Mood }

// Pressure is kept in whole units, so that none is lost to rounding. Each tick behind a blocked
// vent adds one for each percent of the spring's strength, and this many are shown as 100.
pub const full = 18_000
pub type Stored = Int where 0 <= it <= full

// What each unit buys: this much flow, for one tick.
pub const flow_per_unit = 50

// A burst lasts well under 2 seconds.
type BurstTicks = Int where 1 <= it <= 100

// A small burst is shorter than a large one, so that even a tap's is strong enough for a puff.
fn length_of_burst(stored: Stored) -> BurstTicks { min(30 + stored / 100, 100) }

data Burst { ticks_left: BurstTicks }

pub type Pressure { pub readonly stored: Stored = 0, burst: Burst? = none }

pub fn Pressure.new() -> Pressure { Pressure {} }

pub fn Pressure.percent(self) -> Int { @stored * 100 / full }

// Builds for a tick, or begins a burst. `moods` has every vent's, and `crack` says which is its
// own.
pub fn Pressure.follow(edit self, strength: Strength, moods: [Mood], crack: Int) {
  if @burst is not none { return }
  if moods[crack] is :covered | :plugged {
    @stored = min(@stored + strength, full)
  } else if @stored > 0 {
    @burst = Burst { ticks_left: length_of_burst(@stored) }
  }
}

// What a burst spends in its next tick.
fn Pressure.due(self) -> Stored {
  burst = @burst else return 0
  @stored.ceil_div(burst.ticks_left)
}

pub fn Pressure.jet(self, crack: Int) -> Jet { Jet { crack, flow: @due() * flow_per_unit } }

// Pays for a tick of its jet.
pub fn Pressure.spend(edit self) {
  burst = @burst else return
  @stored -= @due()
  @burst = if @stored == 0 { none } else { Burst { ..burst, ticks_left: burst.ticks_left - 1 } }
}
