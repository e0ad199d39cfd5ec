const corner = Spot { x: 0, y: 0 }

// The first column begins with one fine grain and two of grit.
fn small_bed() -> Bed {
  Bed(2, spot => match (spot.x, spot.y) {
    (0, 0) => :sand(Grain { grade: :fine })
    (0, 1 | 2) => :sand(Grain { grade: :grit })
    else => :water
  })
}

expect small_bed().census() == Census { fine: 1, medium: 0, coarse: 0, grit: 2 }

expect Grade.all.map(grade => Census { fine: 1, medium: 2, coarse: 3, grit: 4 }.count(grade))
  == [1, 2, 3, 4]

test "a grain moves aside to make room for a solid" {
  var bed = small_bed()
  bed.swap(corner, corner.moved(1, 0))
  bed.fill(corner)
  expect bed.is_solid(corner)
  expect bed.grain(corner.moved(1, 0))?.grade == Grade.fine
  bed.vacate(corner)
  expect bed.is_water(corner)
}

test "beyond the edges everything is solid" {
  (x, y) = each((-1, 0), (2, 0), (1, -1), (0, rows))
  spot = Spot { x, y }
  bed = small_bed()
  expect bed.is_solid(spot) and not bed.is_water(spot) and bed.grain(spot) is none
}
