// Two cellars that look alike play alike, however they came about. So the claims of `Cellar.move`
// leave a move only one outcome, and the solver needn't look at a position twice.
import ./cellar { Cellar }
import ./grid { Direction, Square }
import ./ice { Block }
import ./room { Room }

// Whether two cellars agree in the things that no move changes.
pub spec fn is_same_place(a: Cellar, b: Cellar) -> Bool {
  a.room == b.room and a.water.drying_time == b.water.drying_time
}

// They may list their blocks in different orders, and differ in what has melted or dried.
pub spec fn look_alike(a: Cellar, b: Cellar) -> Bool {
  is_same_place(a, b)
    and a.porter == b.porter
    and has_ice_of(a, b)
    and has_ice_of(b, a)
    and every square: Square { a.water.moves_left(square) == b.water.moves_left(square) }
}

spec fn has_ice_of(a: Cellar, b: Cellar) -> Bool {
  every block in b.blocks { block.is_melted() or a.blocks.has(block) }
}

pub proof fn alike_cellars_allow_the_same(a: Cellar, b: Cellar, direction: Direction) {
  require look_alike(a, b)
  claim a.allows(direction) == b.allows(direction)
}

pub proof fn alike_cellars_stay_alike(a: Cellar, b: Cellar, direction: Direction) {
  require look_alike(a, b)
  claim if a.moved(direction) is some(next_a) and b.moved(direction) is some(next_b) {
    look_alike(next_a, next_b)
  }

  if a.moved(direction) is some(next_a) and b.moved(direction) is some(next_b) {
    prove every i, block in a.blocks {
      every j, twin in b.blocks {
        if block == twin and not block.is_melted() { next_a.blocks[i] == next_b.blocks[j] }
      }
    } by {
      twins_land_together(
        Move { from: a, to: next_a },
        i,
        Move { from: b, to: next_b },
        j,
        direction,
      )
    }
  }
}

// A cellar before and after a move.
spec data Move { from: Cellar, to: Cellar }

spec fn are_same_move(a: Move, b: Move, direction: Direction) -> Bool {
  look_alike(a.from, b.from)
    and identical(a.from.moved(direction), some(a.to))
    and identical(b.from.moved(direction), some(b.to))
}

// Whether block `i` of one cellar is block `j` of the other.
spec fn are_twins(a: Cellar, i: Int, b: Cellar, j: Int) -> Bool {
  a.blocks.get(i) is some(block) and b.blocks.get(j) == block and not block.is_melted()
}

spec fn agree_ahead_of(square: Square, a: Move, b: Move, direction: Direction) -> Bool {
  every k, front in a.from.blocks {
    every l in 0..b.from.blocks.size {
      if are_twins(a.from, k, b.from, l) and front.at.is_ahead_of(square, direction) {
        a.to.blocks.get(k) == b.to.blocks.get(l)
      }
    }
  }
}

// The induction starts from the front of the row, since a block can only be stopped by one there.
proof fn twins_land_together(a: Move, i: Int, b: Move, j: Int, direction: Direction) {
  require are_same_move(a, b, direction), are_twins(a.from, i, b.from, j)
  claim a.to.blocks[i] == b.to.blocks[j]
  decreases room_ahead(a.from.blocks[i].at, direction, a.from.room)

  start = a.from.blocks[i].at
  prove every k, front in a.from.blocks {
    every l in 0..b.from.blocks.size {
      if are_twins(a.from, k, b.from, l) and front.at.is_ahead_of(start, direction) {
        a.to.blocks[k] == b.to.blocks[l]
      }
    }
  } by {
    twins_land_together(a, k, b, l, direction)
  }

  twin_gets_no_farther(a, i, b, j, direction)
  twin_gets_no_farther(b, j, a, i, direction)
}

proof fn twin_gets_no_farther(a: Move, i: Int, b: Move, j: Int, direction: Direction) {
  require are_same_move(a, b, direction), are_twins(a.from, i, b.from, j)
  require agree_ahead_of(a.from.blocks[i].at, a, b, direction)
  claim not b.to.blocks[j].at.is_ahead_of(a.to.blocks[i].at, direction)

  (block, stop) = (a.from.blocks[i], a.to.blocks[i])
  target = a.from.porter.next(direction)
  prove ice.is_in_row(block, target, direction, a.from.blocks)
    == ice.is_in_row(block, target, direction, b.from.blocks)
  if b.to.blocks[j].at.is_ahead_of(stop.at, direction) {
    prove ice.is_in_row(block, target, direction, b.from.blocks)
    beyond = stop.at.next(direction)
    prove stop.at.is_on_path(block.at, b.to.blocks[j].at)
      and beyond.is_on_path(block.at, b.to.blocks[j].at)
    prove a.from.water.is_wet(stop.at) and a.from.room.tile(beyond).admits(stop.size)
    prove every k, other in a.to.blocks {
      if a.from.blocks[k].at.is_ahead_of(block.at, direction) and not other.is_melted() {
        other.at != beyond
      }
    } by {
      prove b.from.blocks.has(a.from.blocks[k])
    }
  }
}

// How far it is to the edge of the room.
spec fn room_ahead(square: Square, direction: Direction, room: Room) -> Int {
  match direction {
    :up => square.y
    :down => room.height() - square.y
    :left => square.x
    :right => (room.rows.get(square.y)?.size else 0) - square.x
  }
}
