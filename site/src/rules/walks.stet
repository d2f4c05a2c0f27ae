// Ways to make a solution's pushes with less walking. Steps dry the floor, so fewer of them can
// change where a block stops. These are only proposals, which have to be replayed.
import ./cellar { Cellar }
import ./grid { Direction, Square }
import ./puzzle { replay }
import ./route { route_to }

// A walk, which may have no steps, and then a push from the square where it ends.
pub type Leg { walk: List<Direction>, end: Square, push: Direction }

// The moves have to be ones that the cellar allows. Any steps after the last push are left out.
pub fn legs_of(moves: [Direction], start: Cellar) -> List<Leg> {
  var cellar = start, legs = List<Leg>(), walked_from = 0
  for made, direction in moves {
    if cellar.is_push(direction) {
      legs.push(Leg { walk: moves[walked_from..made], end: cellar.porter, push: direction })
      walked_from = made + 1
    }

    cellar.must_move(direction)
  }

  legs
}

// This is the leg's own walk if that's as short as any, and no block has landed in its way.
fn Leg.shortest_walk(self, cellar: Cellar) -> List<Direction>? {
  route = try route_to(@end, cellar)
  is_as_good = @walk.size == route.size and replay(cellar, @walk)?.blocks == cellar.blocks
  if is_as_good { @walk } else { route }
}

// A shortest walk to each push, as far as the first one that can't be made any more.
pub fn with_shortest_walks(legs: [Leg], start: Cellar) -> List<Direction> {
  var cellar = start, moves = List<Direction>()
  for leg in legs {
    walk = leg.shortest_walk(cellar) else break
    follow(walk, edit cellar)
    if not cellar.is_push(leg.push) { break }
    cellar.move(leg.push) catch _ { break }
    moves += walk + [leg.push]
  }

  moves
}

// The fewest moves that land every block where the legs did, with no walk longer than it was.
// Each walk is cut as far as the later ones allow, so a wait comes as late as it can.
pub fn with_needed_waits(legs: [Leg], start: Cellar) -> List<Direction> {
  made = legs.flat_map(leg => leg.walk + [leg.push])
  var cellar = start, moves = List<Direction>(), done = 0
  for leg in legs {
    done += leg.walk.size + 1
    steps = leg.walk_that_waits(cellar, rest: made[done - 1..]) + [leg.push]
    follow(steps, edit cellar)
    moves += steps
  }

  moves
}

// The shortest walk after which the rest of the moves do to the ice what they did before. All walks
// between two squares are odd in length or all are even, so pacing to and fro skips no length.
fn Leg.walk_that_waits(self, cellar: Cellar, rest: [Direction]) -> List<Direction> {
  var as_made = copy cellar
  follow(@walk, edit as_made)
  var walk = @shortest_walk(cellar) else panic("a block has landed where it didn't before")
  while walk.size < @walk.size {
    var hasty = copy cellar
    follow(walk, edit hasty)
    if ice_moves_alike(hasty, as_made, rest) { return walk }
    walk = [@walk[0], @walk[0].opposite()] + walk
  }

  @walk
}

// The two cellars differ only in their water, so nothing can come of that once it has dried.
fn ice_moves_alike(hasty: Cellar, as_made: Cellar, moves: [Direction]) -> Bool {
  var one = copy hasty, other = copy as_made
  for direction in moves[..min(moves.size, hasty.water.drying_time)] {
    one.must_move(direction)
    other.must_move(direction)
    if one.blocks != other.blocks { return false }
  }

  true
}

fn follow(moves: [Direction], edit cellar: Cellar) {
  for direction in moves { cellar.must_move(direction) }
}
