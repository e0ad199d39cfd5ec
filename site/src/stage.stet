// The canvas, and the ways to press on it.
import browser
import ./animation { animate }
import ./picture/pixels { pixels_per_cell }
import ./rules/bed { Spot, rows }
import ./session
import ./touches { Source }

// A drag can leave the canvas, and then it counts as being at the edge.
fn spot_of(event: PointerEvent) -> Spot {
  Spot {
    x: (event.x / event.width * F64(session.columns)).to_int_clamped(0, session.columns - 1),
    y: (event.y / event.height * F64(rows)).to_int_clamped(0, rows - 1),
  }
}

fn press(source: Source, at: Spot) {
  session.set_paused(false)
  touches.press(source, at)
}

pub view Stage() {
  var pointer_at = Spot { x: 0, y: 0 }

  <canvas
    width={session.columns * pixels_per_cell}
    height={rows * pixels_per_cell}
    role="img"
    aria-label="A cutaway of the spring's bed"
    class.over-pebble={session.pebbles.any(pebble => pebble.is_near(@pointer_at))}
    on.pointerdown={if event.button == 0 { press(:pointer(event.id), spot_of(event)) }}
    on.pointermove={
      @pointer_at = spot_of(event)
      touches.move(:pointer(event.id), @pointer_at)
    }
    on.pointerup={touches.release(:pointer(event.id))}
    on.pointercancel={touches.release(:pointer(event.id))}
    on.contextmenu={if touches.is_any_held { event.prevent_default() }}
    on.mount={await animate(element)}
  ></canvas>
}
