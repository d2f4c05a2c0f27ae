// Ways to make a solution's pushes with less walking. Steps dry the floor, so fewer of them can
// change where a block stops. These are only proposals, which have to be replayed.
import ./cellar { Cellar }
import ./grid { Direction, Square }
import ./puzzle { replay }
import ./route { route_to }

// A walk, which may have no steps, and then a push from the square where it ends.
pub type Leg { walk: List<Direction>, end: Square, push: Direction }

// The moves have to be ones that the cellar allows. Any steps after the last push are left out.
pub fn legs_of(moves: [Direction], start: Cellar) -> List<Leg> {
  var cellar = start, legs = List<Leg>(), walked_from = 0
  for made, direction in moves {
    if is_push(direction, cellar) {
      legs.push(Leg { walk: moves[walked_from..made], end: cellar.porter, push: direction })
      walked_from = made + 1
    }

    cellar.move(direction) catch _ { panic("one of the moves was refused") }
  }

  legs
}

fn is_push(direction: Direction, cellar: Cellar) -> Bool {
  cellar.block_at(cellar.porter.next(direction)) is not none
}

// This is the leg's own walk if that's as short as any, and no block has landed in its way.
fn Leg.shortest_walk(self, cellar: Cellar) -> List<Direction>? {
  route = try route_to(@end, cellar)
  is_as_good = @walk.size == route.size and replay(cellar, @walk)?.blocks == cellar.blocks
  if is_as_good { @walk } else { route }
}

// A shortest walk to each push, as far as the first one that can't be made any more.
pub fn with_shortest_walks(legs: [Leg], start: Cellar) -> List<Direction> {
  var cellar = start, moves = List<Direction>()
  for leg in legs {
    walk = leg.shortest_walk(cellar) else break
    cellar = replay(cellar, walk) else panic("a step was refused")
    if not is_push(leg.push, cellar) { break }
    cellar.move(leg.push) catch _ { break }
    moves += walk + [leg.push]
  }

  moves
}
