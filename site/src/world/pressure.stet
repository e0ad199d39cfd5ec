// The pressure behind a blocked vent, and the bursts that spend it.
import ./flight { Kick }
import ./seepage { Jet, extra_flow }
import ./spring { Strength }
import ./terrain { crack_x }
import ./vent { Mood }

// Pressure is kept in whole units, so that none is lost to rounding. Each tick behind a blocked
// vent adds one for each percent of the spring's strength, and this many are shown as 100.
pub const full = 18_000
pub type Stored = Int where 0 <= it <= full

// What each unit buys: this much flow, for one tick.
pub const flow_per_unit = 60

// A burst lasts well under 2 seconds.
type BurstTicks = Int where 1 <= it <= 100

// A small burst is shorter than a large one, so that even a tap's is strong enough for a puff.
fn length_of_burst(stored: Stored) -> BurstTicks { 36 + 64 * stored / full }

// A crack that has filled holds for a quarter of a second, so that its gauge is seen to reach 100.
const ticks_at_full = 15

// `outlet` is the crack that its water comes up. A burst pops its plug if that's what it built
// behind.
data Burst { outlet: Int, pops: Bool, ticks_left: BurstTicks }

pub type Pressure { pub readonly stored: Stored = 0, ticks_full: Size = 0, burst: Burst? = none }
  claim @burst is none or @stored > 0

pub fn Pressure.new() -> Pressure { Pressure {} }

pub fn Pressure.percent(self) -> Int {
  claim 0 <= result <= 100 and (result == 100) == (@stored == full)

  @stored * 100 / full
}

// How many more ticks of flow its burst will take, or 0 if it isn't bursting.
pub spec fn Pressure.ticks_left(self) -> Int {
  claim 0 <= result <= 100

  @burst?.ticks_left else 0
}

// Whether a tick behind a blocked vent would add to it.
pub fn Pressure.has_room(self) -> Bool { @burst is none and @stored < full }

// Builds for a tick, or begins or steers a burst. `moods` has every vent's, and `crack` says which
// is its own.
pub fn Pressure.follow(
  edit self,
  strength: Strength,
  moods: [Mood],
  crack: Int,
  is_plug_held: Bool = false,
) {
  claim @has_followed(old self, strength, moods[crack])

  // A full crack bursts within 15 more ticks, unless someone holds its plug.
  claim if old @burst is none and old @stored == full and not is_plug_held {
    @burst is not none or (@ticks_full == old @ticks_full + 1 and @ticks_full <= 15)
  }

  claim if old @burst is none and is_plug_held and moods[crack] == :plugged { @burst is none }

  mood = moods[crack]
  if edit @burst is some(burst) {
    if mood != :covered or (burst.outlet != crack and moods[burst.outlet].is_blocked()) {
      burst.outlet = outlet_for(moods, crack)
    }
  } else if not mood.is_blocked() {
    if @stored > 0 { @begin_burst(crack, false) }
  } else if @stored < full {
    @stored = min(@stored + strength, full)
  } else if @ticks_full < ticks_at_full {
    @ticks_full += 1
  } else {
    outlet = outlet_for(moods, crack)
    if outlet != crack or not is_plug_held { @begin_burst(outlet, mood == :plugged) }
  }
}

pub spec fn Pressure.has_followed(self, was: Pressure, strength: Strength, mood: Mood) -> Bool {
  if was.ticks_left() > 0 {
    @stored == was.stored and @ticks_left() == was.ticks_left()
  } else if mood is :covered | :plugged {
    @stored == min(was.stored + strength, full) and (was.stored == full or @ticks_left() == 0)
  } else {
    @stored == was.stored and (@ticks_left() > 0) == (@stored > 0)
  }
}

fn Pressure.begin_burst(edit self, outlet: Int, pops: Bool) {
  proved require @stored > 0

  @burst = Burst { outlet, pops, ticks_left: length_of_burst(@stored) }
  @ticks_full = 0
}

// A burst under a finger goes to the nearest vent that's asleep, or else to the nearest that's
// waking. Any other comes up its own crack.
fn outlet_for(moods: [Mood], crack: Int) -> Int {
  // It passes over no vent that's asleep, nor over one that's waking unless it's for a sleeper.
  claim if moods[crack] == :covered {
    every other in 0..moods.size {
      is_as_near =
        (crack_x(result) - crack_x(crack)).abs() <= (crack_x(other) - crack_x(crack)).abs()
      match moods[other] {
        :asleep => moods[result] == :asleep and is_as_near
        :waking => moods[result] == :asleep or (moods[result] == :waking and is_as_near)
        else => true
      }
    }
  }

  if moods[crack] != :covered { return crack }
  sleepers = List.filled_by(moods.size, i => Int(i)).filter(i => moods[i] is :asleep | :waking)
  sleepers.min_by(i => (moods[i] == :waking, (crack_x(i) - crack_x(crack)).abs())) else crack
}

// What its burst does to a plug in its own crack. One that isn't a pop only shifts it. A feeble one
// doesn't even do that while there's another way up, or a settling pebble could rattle for ever.
pub fn Pressure.kick(self, mood: Mood, crack: Int, is_sealed: Bool) -> Kick? {
  burst = try @burst
  if burst.pops and mood == :plugged { return :throw }
  if is_sealed or (burst.outlet == crack and @percent() >= 10) { :shift } else { none }
}

// What a burst spends in its next tick.
pub fn Pressure.due(self) -> Stored {
  claim result <= @stored and (result > 0) == (@ticks_left() > 0)
  claim if @ticks_left() == 1 { result == @stored }

  burst = @burst else return 0
  @stored.ceil_div(burst.ticks_left)
}

fn Pressure.jet(self) -> Jet? {
  Jet { crack: try @burst?.outlet, flow: @due() * flow_per_unit }
}

pub fn jets_of(pressures: [Pressure]) -> List<Jet> {
  claim extra_flow(result) == flow_per_unit * pressures.sum(pressure => pressure.due())

  var jets = List<Jet>()
  for pressure in pressures {
    if pressure.jet() is some(jet) { jets.push(jet) }
  }

  jets
}

// Pays for a tick of its jet.
pub fn Pressure.spend(edit self) {
  claim @has_paid(old self)

  burst = @burst else return
  @stored -= @due()
  @burst = if @stored == 0 { none } else { Burst { ..burst, ticks_left: burst.ticks_left - 1 } }
}

pub spec fn Pressure.has_paid(self, was: Pressure) -> Bool {
  @stored == was.stored - was.due()
    and @ticks_left() == if @stored == 0 { 0 } else { max(was.ticks_left() - 1, 0) }
}
