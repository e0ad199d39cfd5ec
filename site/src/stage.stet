// The canvas, and the ways to press on it.
import browser
import ./animation { animate }
import ./hands { Source }
import ./picture/pixels { pixels_per_cell }
import ./rules/bed { Spot, rows }
import ./session
import ./touches
import ./world/grip { is_in_reach }
import ./world/terrain

// A drag can leave the canvas, and then it counts as being at the edge.
fn spot_of(event: PointerEvent) -> Spot {
  Spot {
    x: (event.x / event.width * F64(session.columns)).to_int_clamped(0, session.columns - 1),
    y: (event.y / event.height * F64(rows)).to_int_clamped(0, rows - 1),
  }
}

fn press(source: Source, at: Spot) {
  touches.press(source, at)
  if not touches.has_pebble(source, session.pebbles) { session.set_paused(false) }
}

// How many cells an arrow key moves the aim.
const stride = 4

pub view Stage() {
  var pointer_at = Spot { x: 0, y: 0 }

  // This is where the keyboard presses.
  var aim = Spot { x: terrain.crack_x(1), y: terrain.sand_top - stride }

  fn move_aim(dx: Int, dy: Int) {
    @aim = Spot {
      x: (@aim.x + dx * stride).clamp(stride, session.columns - stride),
      y: (@aim.y + dy * stride).clamp(stride, rows - stride),
    }

    touches.move(:keyboard, @aim)
  }

  fn handle_key(event: KeyEvent) {
    if event.alt or event.ctrl or event.meta { return }
    match event.key {
      "ArrowLeft" => move_aim(-1, 0)
      "ArrowRight" => move_aim(1, 0)
      "ArrowUp" => move_aim(0, -1)
      "ArrowDown" => move_aim(0, 1)
      " " => if not touches.is_held(:keyboard) { press(:keyboard, @aim) }
      else => return
    }

    event.prevent_default()
  }

  <canvas
    width={session.columns * pixels_per_cell}
    height={rows * pixels_per_cell}
    role="application"
    tabindex="0"
    aria-describedby="keys"
    aria-label="A cutaway of the spring's bed"
    class.over-pebble={session.pebbles.any(pebble => is_in_reach(pebble, @pointer_at))}
    on.pointerdown={if event.button == 0 { press(:pointer(event.id), spot_of(event)) }}
    on.pointermove={
      @pointer_at = spot_of(event)
      touches.move(:pointer(event.id), @pointer_at)
    }
    on.pointerup={touches.release(:pointer(event.id))}
    on.pointercancel={touches.release(:pointer(event.id))}
    on.contextmenu={if touches.is_any_held { event.prevent_default() }}
    on.keydown={handle_key(event)}
    on.blur={if not touches.has_pebble(:keyboard, session.pebbles) { touches.release(:keyboard) }}
    on.mount={await animate(element)}
  ></canvas>
  <div
    class="aim"
    style.left="{100.0 * F64(@aim.x) / F64(session.columns)}%"
    style.top="{100.0 * F64(@aim.y) / F64(rows)}%"
  ></div>
  <p id="keys">"Aim with the arrow keys, and hold Space to press."</p>
}
