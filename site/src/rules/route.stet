// Finds the way to a square that the player has pointed at.
import ./cellar { Cellar }
import ./grid { Direction, Square }

// A shortest walk that pushes nothing. Every step dries the floor, so a longer one would cost
// water.
pub fn route_to(goal: Square, cellar: Cellar) -> List<Direction>? {
  var seen = Set.of([cellar.porter]), queue = Deque<(Square, List<Direction>)>()
  queue.push_back((cellar.porter, []))

  while queue.pop_front() is some((square, steps)) {
    if square == goal { return steps }
    for direction in Direction.all {
      next = square.next(direction)
      is_clear = cellar.room.tile(next).is_walkable() and cellar.block_at(next) is none
      if is_clear and seen.add(next) { queue.push_back((next, steps + [direction])) }
    }
  }

  none
}
