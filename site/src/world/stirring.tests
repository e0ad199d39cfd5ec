import ../rules/grain { Grade }
import ./water { Forces }

fn stirred(take bed: Bed, supply: Int, ticks: Int) -> Bed {
  var water = Water(bed), rng = random.new(1)
  for tick in 0..ticks {
    if tick % 4 == 0 { water.seep(bed, Forces { supply }) }
    stir(edit bed, water, tick, edit rng)
  }

  bed
}

fn mean_row(bed: Bed, grade: Grade) -> Int {
  var found = List<Int>()
  for x in 0..bed.columns {
    for y in 0..rows {
      if bed.grain(Spot { x, y })?.grade == grade { found.push(y) }
    }
  }

  found.sum() / found.size
}

// A narrow tube, in which grit lies on top of fine sand.
fn top_heavy_tube() -> Bed {
  Bed(8, spot => match spot.y {
    144..=151 => :sand(Grain { grade: :grit })
    152..=159 => :sand(Grain { grade: :fine })
    else => :water
  })
}

test "in still water, grit sinks faster than fine sand" {
  bed = Bed(8, spot => match (spot.x, spot.y) {
    (1, 0) => :sand(Grain { grade: :fine })
    (6, 0) => :sand(Grain { grade: :grit })
    else => :water
  })

  after = stirred(bed, 0, 60)
  expect 10 < mean_row(after, :fine) < mean_row(after, :grit) - 10
}

test "a flow that can't carry any grain moves none" {
  expect stirred(top_heavy_tube(), 2 * 99, 300) == top_heavy_tube()
}

test "a flow that carries them all turns the grit to the bottom" {
  after = stirred(top_heavy_tube(), 2 * 260, 900)
  expect mean_row(after, :fine) < mean_row(after, :grit) - 4
}

test "sand that boils under a firm lid of grit takes none of the lid's grains" {
  tube = top_heavy_tube()
  after = stirred(tube, 2 * 180, 300)
  for x in 0..8 {
    expect after.grain(Spot { x, y: 152 })?.is_moving() == true
    for y in 144..152 {
      expect after.grain(Spot { x, y }) == tube.grain(Spot { x, y })
    }
  }
}

test "a tower of sand slumps into a heap" {
  tower = Bed(64, spot => {
    if 30 <= spot.x < 34 and spot.y >= 128 { :sand(Grain { grade: :medium }) } else { :water }
  })

  heap = stirred(tower, 0, 600)
  expect heap.is_water(Spot { x: 32, y: 149 }) and not heap.is_water(Spot { x: 32, y: 154 })
  expect not heap.is_water(Spot { x: 21, y: 159 }) and not heap.is_water(Spot { x: 42, y: 159 })
}
