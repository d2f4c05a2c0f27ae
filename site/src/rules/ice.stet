// What a push does to the blocks. Nothing here can change the water, so every block in a push
// slides on the floor as it was before that push.
import ./grid { Direction, Square }
import ./room { Layers, Room, Tile }
import ./water { Water }

// A block that has melted away keeps its place in the list, with a size of 0.
pub data Block { at: Square, size: Layers }

// Why a move can't be made.
pub type Obstacle =
  | stops_porter(Tile)
  | stops_block(tile: Tile, size_on_arrival: Int)
  | delivered_block

pub fn Block.is_melted(self) -> Bool { @size == 0 }
pub fn Block.occupies(self, square: Square) -> Bool { @at == square and not @is_melted() }

pub fn Block.is_delivered(self, room: Room) -> Bool {
  not @is_melted() and room.tile(@at) is :bay(_)
}

pub fn is_occupied(blocks: [Block], square: Square) -> Bool {
  blocks.any(block => block.occupies(square))
}

// Each block is on a tile that admits it, and has that tile to itself.
pub fn are_well_placed(blocks: [Block], room: Room) -> Bool {
  every i, block in blocks {
    block.is_melted()
      or room.tile(block.at).admits(block.size)
        and every j, other in blocks { i == j or not other.occupies(block.at) }
  }
}

// Whether a block is in the unbroken row that begins at `start`.
pub spec fn is_in_row(block: Block, start: Square, direction: Direction, blocks: [Block]) -> Bool {
  not block.is_melted()
    and (block.at == start or block.at.is_ahead_of(start, direction))
    and every square: Square {
      if square.is_on_path(start, block.at) { is_occupied(blocks, square) }
    }
}

// A row moves only if each of its blocks is loose, and fits the next tile once it has lost a layer.
pub spec fn can_push(blocks: [Block], start: Square, direction: Direction, room: Room) -> Bool {
  every block in blocks {
    if is_in_row(block, start, direction, blocks) {
      not block.is_delivered(room) and room.tile(block.at.next(direction)).admits(block.size - 1)
    }
  }
}

// The rule for one block that moves, where `blocks` is how they all stand afterward.
pub spec fn has_slid(
  before: Block,
  after: Block,
  direction: Direction,
  blocks: [Block],
  room: Room,
  water: Water,
) -> Bool {
  beyond = after.at.next(direction)
  loses_one_layer = after.size == before.size - 1
  goes_straight = after.at.is_ahead_of(before.at, direction)
  passes_only_wet_squares = every square: Square {
    if square.is_on_path(before.at, after.at) and square != before.at {
      room.tile(square).admits(after.size) and (square == after.at or water.is_wet(square))
    }
  }

  has_to_stop = not water.is_wet(after.at)
    or not room.tile(beyond).admits(after.size)
    or is_occupied(blocks, beyond)

  loses_one_layer and goes_straight and passes_only_wet_squares and has_to_stop
}

// No block slides through one that's standing still.
pub spec fn avoid_standing_blocks(before: [Block], after: [Block]) -> Bool {
  before.size == after.size and every i, mover in before {
    every j, other in before {
      if after[i] != mover and after[j] == other and not other.is_melted() {
        not other.at.is_on_path(mover.at, after[i].at)
      }
    }
  }
}

// No block overtakes another, whether or not that one moves too. The only block that can be passed
// is one that has melted away.
pub spec fn keep_their_order(before: [Block], after: [Block], direction: Direction) -> Bool {
  before.size == after.size and every i, rear in before {
    every j, front in before {
      if front.at.is_ahead_of(rear.at, direction) and not after[j].is_melted() {
        after[j].at.is_ahead_of(after[i].at, direction)
      }
    }
  }
}

// A block that could have skated on was stopped by one in front of it, and not by one from behind.
pub spec fn are_stopped_from_the_front(
  before: [Block],
  after: [Block],
  direction: Direction,
  room: Room,
  water: Water,
) -> Bool {
  before.size == after.size and every i, block in after {
    block == before[i]
      or not could_skate_on(block, direction, room, water)
      or any j, other in after {
        other.occupies(block.at.next(direction))
          and before[j].at.is_ahead_of(before[i].at, direction)
      }
  }
}

spec fn could_skate_on(block: Block, direction: Direction, room: Room, water: Water) -> Bool {
  water.is_wet(block.at) and room.tile(block.at.next(direction)).admits(block.size)
}

// The layer comes off at the shove, so it's the smaller block that has to fit along the way.
fn slide(block: Block, direction: Direction, blocks: [Block], room: Room, water: Water) -> Block {
  require not block.is_melted()
  proved require room.tile(block.at.next(direction)).admits(block.size - 1)
  proved require not is_occupied(blocks, block.at.next(direction))
  claim has_slid(block, result, direction, blocks, room, water)
  claim every square: Square {
    if square.is_on_path(block.at, result.at) and square != block.at {
      not is_occupied(blocks, square)
    }
  }

  size = block.size - 1
  var at = block.at.next(direction)
  while water.is_wet(at) {
    invariant at.is_ahead_of(block.at, direction) and not is_occupied(blocks, at)

    // The way so far has been clear, and every square that it has crossed was wet.
    invariant every square: Square {
      if square.is_on_path(block.at, at) and square != block.at {
        room.tile(square).admits(size)
          and not is_occupied(blocks, square)
          and (square == at or water.is_wet(square))
      }
    }

    beyond = at.next(direction)
    if not room.tile(beyond).admits(size) or is_occupied(blocks, beyond) { break }
    at = beyond
  }

  Block { at, size }
}

// The blocks after a push on `square`, which moves the whole row of touching blocks that starts
// there. The farthest one slides first, to make way for the rest.
pub fn push(
  blocks: [Block],
  square: Square,
  direction: Direction,
  room: Room,
  water: Water,
) -> List<Block> fails Obstacle {
  proved require are_well_placed(blocks, room)
  claim succeeds == can_push(blocks, square, direction, room)
  claim if succeeds { result.size == blocks.size and are_well_placed(result, room) }
  claim if succeeds { not is_occupied(result, square) }
  claim if succeeds {
    every i, block in blocks {
      if is_in_row(block, square, direction, blocks) {
        not block.is_delivered(room) and has_slid(block, result[i], direction, result, room, water)
      } else {
        result[i] == block
      }
    }
  }

  claim if succeeds { avoid_standing_blocks(blocks, result) }
  claim if succeeds { keep_their_order(blocks, result, direction) }
  claim if succeeds {
    are_stopped_from_the_front(blocks, result, direction, room, water)
  }

  index = blocks.find_where(block => block.occupies(square)) else return copy blocks
  block = blocks[index]
  if block.is_delivered(room) { fail Obstacle.delivered_block }
  ahead = room.tile(square.next(direction))
  if not ahead.admits(block.size - 1) { fail Obstacle.stops_block(ahead, block.size - 1) }

  var pushed = push(blocks, square.next(direction), direction, room, water)
  pushed[index] = slide(block, direction, pushed, room, water)
  pushed
}
