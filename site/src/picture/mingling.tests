import ../rules/bed { Bed }
import ../rules/patch { fully_loose }
import ../world/water { Forces }

// Grit, round a bar of fine sand that's one patch wide.
fn barred_bed() -> Bed {
  Bed(36, spot => :sand(Grain { grade: if spot.x / 4 == 4 { :fine } else { :grit } }))
}

// For each column, how many fine grains are drawn in it.
fn fine_by_column(mingling: Mingling, bed: Bed) -> List<Int> {
  var grains = List<(Spot, Grain)>(), counts = List.filled(bed.columns, 0)
  for x in 0..bed.columns {
    for y in 0..rows {
      if bed.grain(Spot { x, y }) is some(grain) { grains.push((Spot { x, y }, grain)) }
    }
  }

  mingling.mingle(edit grains, bed.columns)
  for (spot, grain) in grains { counts[spot.x] += Int(grain.grade == :fine) }
  counts
}

test "a loose bar is drawn fading into the sand around it, with every grain, even once it settles" {
  bed = barred_bed()
  var water = Water(bed), mingling = Mingling(water)
  expect fine_by_column(mingling, bed)[14..22] == [0, 0, 160, 160, 160, 160, 0, 0]

  // This sends all the water up the bar.
  pipe = Bed(36, spot => if spot.x / 4 == 4 { :sand(Grain { grade: :fine }) } else { :solid })
  for _ in 0..fully_loose {
    water.seep(pipe, Forces { supply: 200 })
    mingling.follow(water)
  }

  expect water.looseness.map(column => column[20]) == [0, 0, 0, 0, fully_loose, 0, 0, 0, 0]
  counts = fine_by_column(mingling, bed)
  expect counts.sum() == 4 * rows and counts[17] > 50 and counts[6] == 0 and counts[29] == 0
  for x in 1..counts.size { expect (counts[x] - counts[x - 1]).abs() < 40 }

  for _ in 0..fully_loose {
    water.seep(bed, Forces { supply: 0 })
    mingling.follow(water)
  }

  expect fine_by_column(mingling, bed) == counts
}
