import ../rules/bed { Bed }
import ../rules/grain { Grain }
import ./sand

// Level medium sand with some spray over it, and a rim of fine sand 12 to 20 cells from column 32.
fn crater() -> Relief {
  bed = Bed(64, spot => {
    is_rim = 12 <= (spot.x - 32).abs() <= 20 and spot.y >= 80
    if spot.y >= 90 or spot.y == 40 { return :sand(Grain { grade: :medium }) }
    if is_rim { :sand(Grain { grade: :fine }) } else { :water }
  })

  var relief = Relief(64, untouched)
  relief.open_crater(32.0)
  for _ in 0..300 { relief.follow(bed) }
  relief
}

test "a rim in the cut goes on round the vent as a ring" {
  (x, back) = each((16.0, 0.0), (32.0, 16.0), (41.6, 12.8))
  rim = ground_at(crater(), x, back)
  expect rim.level.is_near(80.0, 1.5) and rim.color.blue.is_near(sand.color_of(:fine).blue, 1.0)
}

test "the inside of the ring is as low as it is in the cut, whatever spray is above it" {
  inside = ground_at(crater(), 32.0, 3.0)
  expect inside.level.is_near(90.0, 0.5)
  expect inside.color.blue.is_near(sand.color_of(:medium).blue, 1.0)
}

test "the floor doesn't rise to meet a thick geyser" {
  bed = Bed(64, spot => {
    if spot.y < 50 or spot.y >= 90 { :sand(Grain { grade: :fine }) } else { :water }
  })

  var relief = Relief(64, untouched)
  for _ in 0..300 { relief.follow(bed) }
  expect relief.at(32.0).level.is_near(90.0, 0.5)
}
