// The gauges, the controls and the count of grains, which sit under the canvas.
import icons { Icon }
import ./rules/grain { Grade }
import ./session
import ./touches
import ./world/terrain

pub view Gauges() {
  <ol
    class="gauges"
    aria-label="Each vent's share of the water and its pressure, from left to right"
  >
    for i, vent in session.vents key i {
      // Fresh sand may have fewer cracks, and the old bed's vents stay until the new one reports.
      if i >= session.cracks { continue }
      across = 100.0 * F64(terrain.crack_x(i)) / F64(session.columns)
      pressure = session.pressures[i]
      <li class="mood-{vent.mood.name}" class.charged={pressure > 0} style.left="{across}%">
        <b>"{vent.share}%"</b>
        " "
        <span>{vent.mood.name}</span>
        <div
          role="meter"
          aria-label="Pressure"
          aria-valuemin="0"
          aria-valuemax="100"
          aria-valuenow="{pressure}"
        >
          <div style.width="{pressure}%"></div>
        </div>
      </li>
    }
  </ol>
}

pub view Controls() {
  <div class="controls">
    <label class="strength">
      "Flow"
      <input
        type="range"
        min="0"
        max="100"
        step="5"
        value={session.strength}
        on.input={session.set_strength(value)}
      />
    </label>
    <label>
      <input
        type="checkbox"
        role="switch"
        checked={session.shows_paths}
        on.change={session.show_paths(checked)}
      />
      "Water's paths"
    </label>
    <button
      class="primary"
      disabled={not session.can_drop_pebble}
      on.click={session.ask_for_pebble()}
    >
      "Drop a pebble"
    </button>
    <PauseButton/>
    <button class="ghost" on.click={session.pour_fresh_sand()}>
      <Icon name={icons.rotate_ccw}/>"Fresh sand"
    </button>
  </div>
}

// This has to work while a hand is on the bed. A browser may send no click for a second touch, so
// the button takes that tap itself and cancels any click. It also leaves the focus on the bed while
// Space is held there.
view PauseButton() {
  fn toggle() { session.set_paused(not session.is_paused) }

  <button
    class="ghost pause"
    on.click={toggle()}
    on.pointerup={
      is_inside = 0.0 <= event.x <= event.width and 0.0 <= event.y <= event.height
      if event.touch and is_inside and touches.is_any_held { toggle() }
    }
    on.touchend={if touches.is_any_held { event.prevent_default() }}
    on.mousedown={if touches.is_held(:keyboard) { event.prevent_default() }}
  >
    if session.is_paused {
      <Icon name={icons.play}/>"Play"
    } else {
      <Icon name={icons.pause}/>"Pause"
    }
  </button>
}

pub view GrainCounts() {
  census = session.census else return

  <ul class="grains" aria-label="The grains in the bed">
    for grade in Grade.all {
      <li class="grade-{grade.name}">
        "{grade.label} " <b>{census.count(grade).with_commas()}</b>
      </li>
    }
  </ul>
}
