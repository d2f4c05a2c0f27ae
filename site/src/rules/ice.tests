const corridor = Room { rows: [List.filled(8, Tile.stone)] }

// Pushes rightward from column 0. Each block is given as its column and its size.
fn pushed(blocks: [(Int, Layers)], wet_columns: [Int]) -> List<(Int, Int)> {
  var water = Water(5)
  water.soak(wet_columns.map(x => Square { x, y: 0 }))
  row = blocks.map(((x, size)) => Block { at: Square { x, y: 0 }, size })
  push(row, Square { x: 0, y: 0 }, :right, corridor, water)
    .map(block => (block.at.x, Int(block.size)))
}

test "a block goes one square on dry stone" {
  expect pushed([(0, 4)], []) == [(1, 3)]
  expect pushed([(0, 4)], [0, 2, 3]) == [(1, 3)]
}

test "a block skates to the first dry square, for the same one layer" {
  expect pushed([(0, 4)], [1, 2, 3, 5]) == [(4, 3)]
}

test "a skating block stops at a wall, or at a block, which stays as it was" {
  expect pushed([(0, 4)], [1, 2, 3, 4, 5, 6, 7]) == [(7, 3)]
  expect pushed([(0, 4), (3, 6)], [1, 2, 3, 4]) == [(2, 3), (3, 6)]
}

test "each block in a row loses a layer, and slides as far as its own floor takes it" {
  expect pushed([(0, 4), (1, 6)], []) == [(1, 3), (2, 5)]
  expect pushed([(0, 4), (1, 6)], [2, 3]) == [(1, 3), (4, 5)]
  expect pushed([(0, 4), (1, 6)], [1, 2, 3]) == [(3, 3), (4, 5)]
}

test "a block's last layer skates too, and is gone by the time the next block arrives" {
  expect pushed([(0, 4), (1, 1)], [1, 2, 3]) == [(4, 3), (4, 0)]
}
