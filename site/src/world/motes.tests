import ../rules/bed { Bed }
import ./water { Forces }

test "trails pass on both sides of a stone and never through it, and vanish when the flow stops" {
  bed = Bed(32, spot => if 12 <= spot.x < 20 and 120 <= spot.y < 128 { :solid } else { :water })
  var water = Water(bed), motes = Motes(1)
  water.reroute(bed, Forces { supply: 3000 })
  var beside_stone = List<Vector>()
  for _ in 0..200 {
    motes.drift(water)
    for trail in motes.trails(water) {
      beside_stone.extend(trail.filter(point => 120.0 <= point.y < 128.0))
    }
  }

  expect beside_stone.any(point => point.x < 12.0) and beside_stone.any(point => point.x >= 20.0)
  expect not beside_stone.any(point => 12.0 <= point.x < 20.0)
  water.reroute(bed, Forces { supply: 0 })
  motes.drift(water)
  expect motes.trails(water).is_empty()
}
