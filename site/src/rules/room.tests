test "a bay admits its own size, and a shelf admits the small ones" {
  sizes: List<Int> = [0, 1, 2, 3, 4]
  expect sizes.filter(size => Tile.bay(3).admits(size)) == [3]
  expect sizes.filter(size => Tile.shelf.admits(size)) == [0, 1, 2]
}

test "there's wall all round a room" {
  room = Room { rows: [[:stone, :shelf]] }
  expect room.squares().map(square => room.tile(square)) == [:stone, :shelf]
  (x, y) = each((-1, 0), (2, 0), (0, -1), (0, 1))
  expect room.tile(Square { x, y }) == :wall
}
