import ./grain { Grain }

test "a survey weighs each patch's own grains, and finds the corner of a stone" {
  bed = Bed(8, spot => match (spot.x, spot.y) {
    (4, 8) => :sand(Grain { grade: :fine })
    (7, 11) => :sand(Grain { grade: :grit })
    (7, 12) => :sand(Grain { grade: :coarse })
    (3, 11) => :solid
    else => :water
  })

  patches = survey(bed)
  expect patches.size == 2
  expect patches[1][2] == Patch { grains: 2, weight: Grade.fine.weight + Grade.grit.weight }
  expect patches[1][3] == Patch { grains: 1, weight: Grade.coarse.weight }
  expect patches[0][2] == Patch { is_blocked: true }
  expect patches[0][3] == Patch {}
}

test "a flow that's just enough loosens a patch, and one that's just short doesn't" {
  patch = Patch { grains: 3, weight: 451 }
  expect patch.next_looseness(5, 151) == 6
  expect patch.next_looseness(5, 150) == 4
}
