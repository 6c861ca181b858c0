test "each neighbor is one cell away on its side, and is missing only over the lip" {
  all = cells()
  for cell in all {
    for side in 0..6 {
      beyond = cell.at + heading(side) * cell_width
      match cell.neighbors[side] {
        some(neighbor) => expect (all[neighbor].at - beyond).length() < 0.0001
        none => expect beyond.length() > 0.9999
      }
    }
  }
}

test "the floor is flat, and the wall rises to the rim" {
  expect floor_height(0) == 0 and floor_height(floor_radius) == 0
  expect 0 < floor_height(0.8) < floor_height(1)
  expect floor_height(1).is_near(rim_height, 0.0001)
}
