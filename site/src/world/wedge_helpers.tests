// Wedges pebbles in the bedrock, for the tests that get them out.
import ../rules/bed { Bed, Spot }
import ./body { Body }
import ./terrain
import ./water { Water }

fn cells_of(stone: Body) -> List<Spot> {
  List
    .filled_by(15 * 15, i => stone.center.moved(i / 15 - 7, i % 15 - 7))
    .filter(spot => stone.covers(spot))
}

// Every place near the bedrock that a hand could work a pebble into, from above the crack.
fn places_in_crack(rock: Bed, first: Body) -> List<Body> {
  var found = List<Body>(), waiting: List<Body> = [first]
  while waiting.pop() is some(stone) {
    is_near = (stone.center.x - first.center.x).abs() <= 10 and stone.center.y >= first.center.y
    if not is_near or found.has(stone) or cells_of(stone).any(spot => rock.is_solid(spot)) {
      continue
    }

    found.push(stone)
    for i in 0..9 { waiting.push(stone.moved(i / 3 - 1, i % 3 - 1)) }
  }

  found
}

// Gives `check` a bed of bare rock with a pebble in it, for each size of pebble and each place in
// the crack at column `x`.
pub fn for_each_wedged(x: Int, check: fn(Bed, Water, Body)) {
  laid = terrain.lay_bed(5, 1)
  rock = Bed(laid.columns, spot => if laid.is_solid(spot) { :solid } else { :water })
  water = Water(rock)
  for (half_width, half_height) in [(5, 3), (5, 4), (6, 4), (6, 5), (7, 5), (7, 6)] {
    places = places_in_crack(rock, Body {
      kind: :pebble,
      center: Spot { x, y: 134 },
      half_width,
      half_height,
    })

    expect places.size > 20
    for place in places {
      var bed = copy rock
      for spot in cells_of(place) { bed.fill(spot) }
      check(bed, water, place)
    }
  }
}
