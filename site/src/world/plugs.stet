// Which pebbles make up a crack's plug, and how a burst kicks them.
import ./flight { Kick }
import ./pebble { Pebble }
import ./terrain { crack_top, crack_x, sand_top }

// A pebble is in the way of a crack's water if it comes within this many cells of its middle.
const half_width_of_stream = 8

// A pebble whose middle is below this row is on a crack, or right on top of one that is.
const top_of_plug = crack_top - 24

// One whose middle is still above the picture is in no water's way.
fn is_in_stream(pebble: Pebble, crack: Int) -> Bool {
  distance = (pebble.body.center.x - crack_x(crack)).abs()
  distance <= pebble.body.half_width + half_width_of_stream and pebble.body.center.y >= 0
}

fn is_buried(pebble: Pebble) -> Bool { pebble.body.center.y > sand_top }

pub fn is_plug_held(pebbles: [Pebble], crack: Int) -> Bool {
  pebbles.any(pebble => {
    is_low = pebble.body.center.y > top_of_plug
    pebble.held_by is not none and is_low and is_in_stream(pebble, crack)
  })
}

// Several pebbles can make one plug, so this kicks all that are buried over the crack. If none is,
// the plug is a lid that lies on the sand, and it kicks all that are over the crack.
pub fn kick_plug(edit pebbles: List<Pebble>, crack: Int, kick: Kick) {
  is_lid = not pebbles.any(pebble => is_in_stream(pebble, crack) and is_buried(pebble))
  for edit pebble in pebbles {
    if is_in_stream(pebble, crack) and (is_lid or is_buried(pebble)) {
      pebble.launch(crack_x(crack), kick.ticks)
    }
  }
}
