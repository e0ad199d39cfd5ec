import site
import ./hint { hint_for }
import ./panel { Controls, Gauges, GrainCounts }
import ./session
import ./stage { Stage }
import ./touches

const config = site.Config { base: "./", wasm: ["site/src/engine"] }

view Page() {
  live moods = session.vents.map(vent => vent.mood)
  live is_building = session.vents.any(vent => vent.is_building)

  // Space keeps hold of a pebble while the focus goes to Pause and back, so it's heard from
  // anywhere.
  <main
    class="dark"
    class.upright={session.cracks < 5}
    on.keyup={if event.key == " " { touches.release(:keyboard) }}
  >
    <div class="spring">
      <hgroup>
        <h1>"The Dancing Sand Spring"</h1>
        <p role="status">
          {hint_for(
            @moods,
            session.hold_progress,
            session.is_paused,
            session.strength > 0,
            @is_building,
          )}
        </p>
      </hgroup>
      <div class="stage"><Stage key={session.bed_number}/></div>
      <Gauges/>
    </div>
    <footer>
      <Controls/>
      <GrainCounts/>
    </footer>
  </main>
}
