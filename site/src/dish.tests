import math { tau }
import shading { direction }

test "each neighbor is one cell away on its side, and is missing only over the lip" {
  all = cells()
  for cell in all {
    for side in 0..6 {
      beyond = cell.at + heading(side) * cell_width
      match cell.neighbors[side] {
        some(neighbor) => expect (all[neighbor].at - beyond).length() < 0.0001
        none => expect beyond.length() > 0.9999
      }
    }
  }
}

// The test above takes its directions from `heading`, and this one checks those.
test "the six sides are a sixth of a turn apart, and each is one cell away" {
  side = each(0..6)
  expect (heading(side) - direction(F32(side) * tau / 6)).length() < 0.0001
}

test "the cells lie inside the rim, and each is its neighbors' neighbor" {
  all = cells()
  expect all[0].at == Vec2.zero()
  for index, cell in all {
    expect cell.at.length() < 1
    for side, neighbor in cell.neighbors {
      if neighbor is some(other) { expect all[other].neighbors[(side + 3) % 6] == index }
    }
  }
}

test "the floor is flat, and the wall rises to the rim" {
  expect floor_height(0) == 0 and floor_height(floor_radius) == 0
  expect 0 < floor_height(0.8) < floor_height(1)
  expect floor_height(1).is_near(rim_height, 0.0001)
}
