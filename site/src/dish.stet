// The shape of the pan, and the six-sided cells that cover it. Places and heights are in pan radii,
// measured from the middle of its floor.
import shading { Vec2, saturate, vec2 }

pub const floor_radius: F32 = 0.6
pub const rim_height: F32 = 0.3
pub const cell_width: F32 = 0.032

// How much one grain adds to the height of a stack.
pub const grain_height: F32 = 0.02

// The pan fits within this many cells of its middle, along each axis of the grid.
const reach = 37
const sides: [(Int, Int); 6] = [(1, 0), (0, 1), (-1, 1), (-1, 0), (0, -1), (1, -1)]

pub type Side = Int where 0 <= it < 6

// A neighbor is none where that side of the cell is over the lip.
pub data Cell { at: Vec2, floor: F32, neighbors: [Size?; 6] }

// The floor is flat, and curves up into a wall that's steepest at the rim.
pub fn floor_height(radius: F32) -> F32 {
  up_wall = saturate((radius - floor_radius) / (1 - floor_radius))
  rim_height * up_wall * (0.55 + 0.45 * up_wall)
}

// The direction from a cell to its neighbor on that side.
pub fn heading(side: Side) -> Vec2 { center_of(sides[side].0, sides[side].1) / cell_width }

fn center_of(column: Int, row: Int) -> Vec2 {
  vec2(F32(column) + F32(row) * 0.5, F32(row) * 0.8660254) * cell_width
}

// The cells are in order of their distance from the middle.
pub fn cells() -> List<Cell> {
  var places = List<(Int, Int)>()
  for row in -reach..=reach {
    for column in -reach..=reach {
      if center_of(column, row).length() < 1 { places.push((column, row)) }
    }
  }

  places.sort_by(((column, row)) => column * column + column * row + row * row)
  var indexes = Map<(Int, Int), Size>()
  for index, place in places { indexes[place] = index }

  places.map(((column, row)) => {
    var neighbors: [Size?; 6] = [none; 6]
    for side, step in sides {
      neighbors[side] = indexes.get((column + step.0, row + step.1))
    }

    at = center_of(column, row)
    Cell { at, floor: floor_height(at.length()), neighbors }
  })
}
