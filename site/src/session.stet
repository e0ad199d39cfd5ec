// What the person has chosen, and what the spring has last reported.
import ./hold { Progress }
import ./rules/bed { Census }
import ./touches
import ./world/pebble { Pebble }
import ./world/spring { Strength, usual_strength }
import ./world/terrain { CrackCount, columns_per_crack }
import ./world/vent { Vent }

const most_pebbles = 12

pub var strength: Strength = usual_strength
pub var shows_paths = true
pub var is_paused = Window.matches_media("(prefers-reduced-motion: reduce)")

// This counts the beds that have been poured, and the stage starts over when it changes.
pub var bed_number = 1
pub var cracks = cracks_that_fit()
pub live columns = @cracks * columns_per_crack

// These are reported about four times a second, so that their words and figures can be read.
pub var vents: List<Vent> = []
pub var hold_progress = Progress.released
pub var census: Census? = none

// These come with every frame that's drawn. Each of `vents` has a pressure too, but a gauge that
// filled from that would move in jumps, and lag behind its crack's glow.
pub var pebbles: List<Pebble> = []
pub var pressures: List<Int> = []

var pebbles_to_drop = 0
pub live can_drop_pebble = @pebbles.size + @pebbles_to_drop < most_pebbles

// A bed keeps its width when the window changes, so that turning a phone doesn't wipe it.
fn cracks_that_fit() -> CrackCount {
  (width, height) = Window.size()
  if width < height { 3 } else { 5 }
}

pub fn set_strength(chosen: Strength) { @strength = chosen }

pub fn show_paths(should_show: Bool) { @shows_paths = should_show }

pub fn set_paused(should_pause: Bool) { @is_paused = should_pause }

pub fn pour_fresh_sand() {
  // The old canvas is about to go, and so it will never hear its touches end.
  touches.release_all()
  @bed_number += 1
  @cracks = cracks_that_fit()
  @pebbles_to_drop = 0
  @is_paused = false
}

pub fn ask_for_pebble() {
  @pebbles_to_drop += 1
  @is_paused = false
}

pub fn collect_pebbles() -> Int { replace(edit @pebbles_to_drop, 0) }

pub fn report_frame(latest_pebbles: [Pebble], latest_pressures: [Int]) {
  @pebbles = latest_pebbles
  @pressures = latest_pressures
}

pub fn report(latest_vents: [Vent], latest_progress: Progress, latest_census: Census) {
  @vents = latest_vents
  @hold_progress = latest_progress
  @census = latest_census
}
