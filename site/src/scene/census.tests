import ../grain { Grain }

test "a census lists the heap and then the pan, each from the bottom up" {
  var gravel = Gravel(List.filled_by(5, id => Grain { id, mineral: :quartz }), 2)
  for cell in [0, 0, 1] { gravel.scoop(cell) }
  expect Census(gravel)
    == Census { order: [0, 1, 4, 2, 3], slots: [24, 25, 12, 1, 0], heights: [2, 1] }
}
