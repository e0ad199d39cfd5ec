import ../rules/gap { sure_gap }
import ../rules/grain { Grain }

fn after_seeping(bed: Bed, supply: Int, steps: Int) -> Water {
  var water = Water(bed)
  for _ in 0..steps { water.seep(bed, Forces { supply }) }
  water
}

fn is_loose_at_depth(water: Water, depth: Int) -> Bool {
  water.looseness.any(column => column[(terrain.sand_top + depth) / patch_side] > 0)
}

test "every crack lets water into a fresh bed" {
  water = after_seeping(terrain.lay_bed(5, 1), 1000, 1)
  for crack in 0..5 {
    x = terrain.crack_x(crack) / patch_side
    expect 150 < water.flow.up(x - 1, patch_rows) + water.flow.up(x, patch_rows) < 250
  }
}

test "a trickle leaves the sand firm" {
  expect not is_loose_at_depth(after_seeping(terrain.lay_bed(1, 1), 200, 60), 30)
}

test "a strong flow digs up to the surface, and the sand settles when it stops" {
  bed = terrain.lay_bed(1, 1)
  var water = after_seeping(bed, 1400, 60)
  expect is_loose_at_depth(water, 8)
  for _ in 0..fully_loose { water.seep(bed, Forces { supply: 0 }) }
  expect water.looseness.all(column => column.all(looseness => looseness == 0))
}

// How much of a supply of 500 gets through a slot in a shelf of stone.
fn through_slot(left: Int, width: Int) -> Int {
  bed = Bed(32, spot => {
    if 100 <= spot.y < 110 and not (left <= spot.x < left + width) { :solid } else { :water }
  })

  after_seeping(bed, 500, 1).flow.total
}

test "a gap of 7 cells always lets the water by, one of 4 to 6 may, and one of 3 never does" {
  lefts = [8, 9, 10, 11]
  expect lefts.map(left => through_slot(left, sure_gap)) == [500, 500, 500, 500]
  expect lefts.map(left => through_slot(left, sure_gap - 1)) == [500, 0, 500, 500]
  expect lefts.map(left => through_slot(left, 4)) == [500, 0, 0, 0]
  expect lefts.map(left => through_slot(left, 3)) == [0, 0, 0, 0]
}

test "a slanting gap can be sealed though it's over 8 cells wide" {
  // Two ledges end 6 cells apart across, and 6 down.
  bed = Bed(32, spot => {
    if (spot.y == 100 and spot.x <= 12) or (spot.y == 107 and spot.x >= 19) {
      :solid
    } else {
      :water
    }
  })

  expect after_seeping(bed, 500, 1).flow.total == 0
}

test "in sand that's all alike, most of the water keeps to the side that it has loosened" {
  loose_side = each(0, 1)
  var bed = Bed(8, spot => {
    if spot.x / patch_side == loose_side { :sand(Grain { grade: :fine }) } else { :solid }
  })

  var water = after_seeping(bed, 200, fully_loose)
  bed = Bed(8, _ => :sand(Grain { grade: :fine }))
  water.reroute(bed, Forces { supply: 200 })
  expect 190 < water.flow.upflow(loose_side, 20) < 200
}

fn intakes_with(bed: Bed, jets: [Jet]) -> List<Int> {
  var water = Water(bed)
  water.reroute(bed, Forces { supply: 3000, jets })
  [0, 1, 2].map(i => crack.intake(water.flow, i))
}

test "each jet comes up its own crack, on top of that crack's share of the supply" {
  bed = terrain.lay_bed(3, 1)
  calm = intakes_with(bed, [])
  bursting = intakes_with(bed, [Jet { crack: 0, flow: 6000 }, Jet { crack: 2, flow: 500 }])
  expect bursting.sum() == 9500
  for i, extra in [6000, 0, 500] { expect (bursting[i] - calm[i] - extra).abs() <= 2 }
}

test "a jet whose crack is stopped takes the remaining paths" {
  laid = terrain.lay_bed(3, 1)
  bed = Bed(192, spot => {
    if laid.is_solid(spot) or (spot.y == 150 and spot.x / 64 == 1) { :solid } else { :water }
  })

  bursting = intakes_with(bed, [Jet { crack: 1, flow: 6000 }])
  expect bursting[1] == 0 and bursting[0] > 3000 and bursting[2] > 3000 and bursting.sum() == 9000
}
