// Tells at a glance that a cellar is lost, when too much of its ice has melted.
import ./cellar { Bay, Cellar }
import ./grid { Direction, Square }
import ./ice { Block }
import ./likeness { look_alike }
import ./puzzle { is_solvable, reached, solves }
import ./room { Room }

// No cellar that looks like this one can be solved.
pub spec fn looks_lost(cellar: Cellar) -> Bool {
  every twin: Cellar {
    if look_alike(twin, cellar) { not is_solvable(twin) }
  }
}

// Whether the loose blocks are too few or too small to fill the empty bays. Each bay needs a block
// of its own, with a layer to spare for the push that brings it in.
pub fn lacks_ice(cellar: Cellar) -> Bool {
  // A cellar that could still be solved is never given up.
  claim if result { not is_solvable(cellar) and looks_lost(cellar) }

  // It does notice a bay for which no larger block is left.
  claim every bay: Bay {
    if cellar.is_waiting(bay) and cellar.blocks.all(block => block.size <= bay.size) { result }
  }

  bays = cellar.empty_bays()
  prove every twin: Cellar {
    every moves: List<Direction> {
      every bay in bays {
        if look_alike(twin, cellar) and solves(moves, twin) {
          demand(bays, bay.size) <= supply(cellar, bay.size)
        }
      }
    }
  } by {
    a_solution_needs_enough_ice(twin, moves, bays, bay.size)
    alike_cellars_have_as_much(twin, cellar, bay.size)
  }

  bays.any(bay => supply(cellar, bay.size) < demand(bays, bay.size))
}

// How many of the bays want this size or a larger one.
fn demand(bays: [Bay], size: Int) -> Int { bays.count(bay => bay.size >= size) }

// How many blocks could still arrive at this size or a larger one.
fn supply(cellar: Cellar, size: Int) -> Int {
  cellar.blocks.count(block => can_supply(block, size, cellar.room))
}

fn can_supply(block: Block, size: Int, room: Room) -> Bool {
  block.size > size and not block.is_delivered(room)
}

// Whatever the moves, a block is either as it was, or was loose and has shrunk.
proof fn ice_only_shrinks(start: Cellar, moves: [Direction]) {
  claim if reached(start, moves) is some(end) {
    end.room == start.room
      and end.blocks.size == start.blocks.size
      and every i, block in start.blocks {
        end.blocks[i] == block or can_supply(block, end.blocks[i].size, start.room)
      }
  }

  if moves.size > 0 { ice_only_shrinks(start, moves[..moves.size - 1]) }
}

// Where the blocks that could supply this size have got to.
spec fn destinations(before: [Block], after: [Block], size: Int, room: Room) -> [Square] {
  require before.size <= after.size
  claim result.size == before.count(block => can_supply(block, size, room))
  claim every i, block in before {
    if can_supply(block, size, room) { result.has(after[i].at) }
  }

  last = before.last() else return []
  rest = destinations(before[..before.size - 1], after, size, room)
  if can_supply(last, size, room) { rest + [after[before.size - 1].at] } else { rest }
}

// Each of the bays is the destination of one of those blocks, so there can't be more bays than
// blocks.
proof fn a_solution_needs_enough_ice(start: Cellar, moves: [Direction], bays: [Bay], size: Int) {
  require solves(moves, start)
  require bays.all_distinct(bay => bay.at), every bay in bays { start.is_waiting(bay) }
  claim demand(bays, size) <= supply(start, size)

  ice_only_shrinks(start, moves)
  if reached(start, moves) is some(end) {
    large = bays.filter(bay => bay.size >= size)
    squares = destinations(start.blocks, end.blocks, size, start.room)
    prove every bay in large { squares.has(bay.at) }
    pigeonhole(large, bay => bay.at, squares)
  }
}

proof fn alike_cellars_have_as_much(a: Cellar, b: Cellar, size: Int) {
  require look_alike(a, b), size >= 0
  claim supply(a, size) <= supply(b, size)

  pigeonhole(
    a.blocks.filter(block => can_supply(block, size, a.room)),
    block => block,
    b.blocks.filter(block => can_supply(block, size, b.room)),
  )
}
