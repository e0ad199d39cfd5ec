import ./wedge_helpers { for_each_wedged }

test "a pebble of any size is thrown clear from anywhere that it can be wedged, in every crack" {
  set_time_limit(3m)
  x = terrain.crack_x(each(0..5))
  for_each_wedged(x, (wedged, water, place) => {
    var bed = copy wedged
    var stone = copy place
    var rng = random.new(1)
    var flight = Flight(place, x, Kick.throw.ticks)
    while flight.status(stone) == :flying {
      flight.carry(edit stone, edit bed, [], water, edit rng)
    }

    expect 25 <= (stone.center.x - x).abs() <= 35 and stone.bottom() < sand_top - 20
  })
}
