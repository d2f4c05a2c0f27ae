// One try at a cellar: the moves so far, and where they've led.
import ./cellar { Cellar }
import ./grid { Direction }
import ./ice { Block, Obstacle, is_occupied }
import ./puzzle { reached, replay }

pub type Attempt {
  pub readonly start: ProofOnly<Cellar>,
  pub readonly cellar: Cellar,
  pub readonly moves: List<Direction>,
}
  // Hints work from the moves alone, and a best result is their count.
  claim identical(some(@cellar), reached(@start, @moves))

pub fn Attempt.new(start: Cellar) -> Attempt {
  claim identical(result.start, start) and result.moves.is_empty()

  Attempt { start: proof_only(start), cellar: start, moves: [] }
}

// Takes up an attempt from its saved moves, or starts afresh if they leave nothing to play.
pub fn Attempt.resumed(start: Cellar, moves: [Direction]) -> Attempt {
  spec is_unfinished = reached(start, moves) is some(cellar) and not cellar.is_solved()
  claim identical(result.start, start)
  claim if is_unfinished { result.moves == moves } else { result.moves.is_empty() }

  if replay(start, moves) is some(cellar) and not cellar.is_solved() {
    return Attempt { start: proof_only(start), cellar, moves }
  }

  Attempt(start)
}

pub fn Attempt.move(edit self, direction: Direction) fails Obstacle {
  spec next = (old @cellar).moved(direction)
  claim if fails { next is none } else { identical(some(@cellar), next) }
  claim identical(@start, old @start)

  // A move that's refused costs nothing.
  claim if fails { identical(self, old self) } else { @moves == old @moves + [direction] }

  @cellar.move(direction)
  @moves.push(direction)
}

// Makes a move that's known to be allowed.
pub fn Attempt.must_move(edit self, direction: Direction) {
  @cellar.must_move(direction)
  @moves.push(direction)
}

// Whether the square has a block of this size, or has none if that's 0.
spec fn is_left_in(cellar: Cellar, landing: Block) -> Bool {
  if landing.size == 0 { return not is_occupied(cellar.blocks, landing.at) }
  cellar.blocks.has(landing)
}

// Whether a move in this direction would bring a block to the landing's square, and leave its size.
spec fn would_land(landing: Block, direction: Direction, cellar: Cellar) -> Bool {
  cellar.moved(direction) is some(next)
    and is_left_in(next, landing)
    and any i, block in next.blocks { block.at == landing.at and block != cellar.blocks[i] }
}

// Each square where a block would stop, with what's left on it, for every push that the porter
// could make now.
pub fn Attempt.forecast(self) -> List<Block> {
  claim every landing: Block {
    result.has(landing)
      == any direction in Direction.all { would_land(landing, direction, @cellar) }
  }

  // No outline hides another.
  claim result.all_distinct(landing => landing.at)

  Direction.all.flat_map(direction => landings(direction, @cellar))
}

fn landings(direction: Direction, cellar: Cellar) -> List<Block> {
  claim every landing: Block {
    result.has(landing) == would_land(landing, direction, cellar)
  }

  claim result.all_distinct(landing => landing.at)
  claim every landing in result { landing.at.is_ahead_of(cellar.porter, direction) }

  next = cellar.moved(direction) else return []
  var found = List<Block>()
  for i, block in next.blocks {
    invariant found.all_distinct(landing => landing.at)
    invariant every landing: Block {
      found.has(landing)
        == (is_left_in(next, landing) and any j in 0..i {
          next.blocks[j].at == landing.at and next.blocks[j] != cellar.blocks[j]
        })
    }

    // A block may stop where the one in front of it has melted away.
    landing = next.block_at(block.at) else block
    if block != cellar.blocks[i] and not found.has(landing) { found.push(landing) }
  }

  found
}
