// A cellar at one moment of play, and the one way to change it, which is to make a move.
import ./grid { Direction, Square, path }
import ./ice { Block, Obstacle }
import ./room { Layers, Room }
import ./water { Water }

pub type Cellar {
  pub readonly room: Frozen<Room>,
  pub readonly porter: Square,
  pub readonly blocks: List<Block>,
  pub readonly water: Water,
}
  // A bay never holds a block of another size, a shelf never covers a large one, and nothing is
  // ever inside a wall or on top of anything else.
  claim ice.are_well_placed(@blocks, @room)
  claim @room.tile(@porter).is_walkable() and not ice.is_occupied(@blocks, @porter)

  // The solver numbers the squares row by row, which only works for those inside a rectangle.
  claim @room.is_rectangle()
  claim every square: Square {
    if @water.is_wet(square) { @room.tile(square) != :wall }
  }

// This is none if the room is ragged, or something is where it can't be.
pub fn Cellar.of(
  take room: Room,
  porter: Square,
  take blocks: List<Block>,
  take water: Water,
) -> Cellar? {
  if not room.is_rectangle() or not ice.are_well_placed(blocks, room) { return none }
  if water.puddles().any(puddle => room.tile(puddle.0) == :wall) { return none }
  if not room.tile(porter).is_walkable() or ice.is_occupied(blocks, porter) { return none }
  Cellar { room: Frozen.of(room), porter, blocks, water }
}

pub spec fn Cellar.allows(self, direction: Direction) -> Bool {
  target = @porter.next(direction)
  @room.tile(target).is_walkable() and ice.can_push(@blocks, target, direction, @room)
}

// The porter takes a step, and pushes whatever is in the way.
pub fn Cellar.move(edit self, direction: Direction) fails Obstacle {
  spec before = old self
  spec target = before.porter.next(direction)
  claim succeeds == before.allows(direction)
  claim if fails { identical(self, before) } else { @porter == target }
  claim @room == before.room and @blocks.size == before.blocks.size
  claim @water.drying_time == before.water.drying_time

  // A push removes exactly one layer from each block that moves, and none from any other.
  claim every i, block in before.blocks {
    @blocks[i].size == if @blocks[i].at == block.at { block.size } else { block.size - 1 }
  }

  // The pushed row slides on the floor as it was before the push, and nothing else moves.
  claim every i, block in before.blocks {
    if succeeds and ice.is_in_row(block, target, direction, before.blocks) {
      ice.has_slid(block, @blocks[i], direction, @blocks, before.room, before.water)
    } else {
      @blocks[i] == block
    }
  }

  // No block goes through another.
  claim ice.avoid_standing_blocks(before.blocks, @blocks)
  claim ice.keep_their_order(before.blocks, @blocks, direction)
  claim ice.are_stopped_from_the_front(before.blocks, @blocks, direction, @room, before.water)

  // Every path is freshly wet, and all other water is one move nearer to dry.
  claim if succeeds {
    every square: Square {
      @water.moves_left(square)
        == if is_on_a_trail(square, before.blocks, @blocks) {
          before.water.drying_time
        } else {
          max(before.water.moves_left(square) - 1, 0)
        }
    }
  }

  // No move costs the player a delivery.
  claim every i, block in before.blocks {
    if block.is_delivered(before.room) { @blocks[i] == block }
  }

  ahead = @porter.next(direction)
  tile = @room.tile(ahead)
  if not tile.is_walkable() { fail Obstacle.stops_porter(tile) }
  pushed = ice.push(@blocks, ahead, direction, @room, @water)

  @water.evaporate()
  @water.soak(trails(@blocks, pushed))
  @blocks = pushed
  @porter = ahead
}

// The cellar after a move, or none if it's refused.
pub fn Cellar.moved(self, direction: Direction) -> Cellar? {
  var next = copy self
  next.move(direction) catch _ { return none }
  next
}

// Makes a move that's known to be allowed, such as one of a solution's.
pub fn Cellar.must_move(edit self, direction: Direction) {
  claim identical(some(self), (old self).moved(direction))

  @move(direction) catch _ { panic("a move that had to be allowed was refused") }
}

// Whether there's a block in the porter's way, which may or may not budge.
pub fn Cellar.is_push(self, direction: Direction) -> Bool {
  @block_at(@porter.next(direction)) is not none
}

spec fn is_on_a_trail(square: Square, before: [Block], after: [Block]) -> Bool {
  any i, block in before {
    i < after.size and after[i].at != block.at and square.is_on_path(block.at, after[i].at)
  }
}

fn trails(before: [Block], after: [Block]) -> List<Square> {
  require before.size == after.size
  claim every square: Square { result.has(square) == is_on_a_trail(square, before, after) }

  var squares = List<Square>()
  for i, block in before {
    if after[i].at != block.at { squares.append(path(block.at, after[i].at)) }
  }

  squares
}

pub fn Cellar.block_at(self, square: Square) -> Block? {
  @blocks.first_where(block => block.occupies(square))
}

pub data Bay { at: Square, size: Layers }

pub spec fn Cellar.is_waiting(self, bay: Bay) -> Bool {
  @room.tile(bay.at) == :bay(bay.size) and not ice.is_occupied(@blocks, bay.at)
}

pub fn Cellar.empty_bays(self) -> List<Bay> {
  claim every bay: Bay { result.has(bay) == @is_waiting(bay) }
  claim result.all_distinct(bay => bay.at)

  var bays = List<Bay>()
  for y, row in @room.rows {
    for x, tile in row {
      invariant every bay: Bay {
        bays.has(bay) == (@is_waiting(bay) and (bay.at.y < y or bay.at.y == y and bay.at.x < x))
      }

      invariant bays.all_distinct(bay => bay.at)

      at = Square { x, y }
      if tile is :bay(size) and not ice.is_occupied(@blocks, at) { bays.push(Bay { at, size }) }
    }
  }

  bays
}

// The sizes that the empty bays are waiting for.
pub fn Cellar.sizes_wanted(self) -> List<Int> { @empty_bays().map(bay => Int(bay.size)) }

pub fn Cellar.is_solved(self) -> Bool {
  claim result == every square: Square {
    if @room.tile(square) is :bay(size) {
      any block in @blocks { block.occupies(square) and block.size == size }
    }
  }

  every y, row in @room.rows {
    every x, tile in row {
      tile is not :bay(_) or ice.is_occupied(@blocks, Square { x, y })
    }
  }
}

// This is said without `admits` or `is_walkable`, so that a slip in them can't hide.
pub proof fn nothing_is_where_it_does_not_fit(cellar: Cellar) {
  claim cellar.room.tile(cellar.porter) != :wall and cellar.room.tile(cellar.porter) != :shelf
  claim every block in cellar.blocks {
    block.size == 0 or match cellar.room.tile(block.at) {
      :bay(marked) => block.size == marked
      :shelf => block.size <= 2
      :stone => true
      :wall => false
    }
  }
}
