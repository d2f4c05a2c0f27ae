fn top_row(water: Water) -> List<Int> {
  List.filled_by(5, x => water.moves_left(Square { x, y: 0 }))
}

test "a trail counts down to dry, and starts again where it's crossed" {
  var water = Water(2)
  water.soak([1, 2, 3].map(x => Square { x, y: 0 }))
  expect top_row(water) == [0, 2, 2, 2, 0]
  water.evaporate()
  water.soak([Square { x: 2, y: 0 }, Square { x: 2, y: 1 }])
  expect top_row(water) == [0, 1, 2, 1, 0]
  water.evaporate()
  expect top_row(water) == [0, 0, 1, 0, 0]
  water.evaporate()
  expect top_row(water) == [0, 0, 0, 0, 0]
}
