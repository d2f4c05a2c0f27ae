// One try at a cellar: the moves so far, and where they've led.
import ./cellar { Cellar }
import ./grid { Direction }
import ./ice { Block, Obstacle, is_occupied }
import ./puzzle { reached, replay }

pub type Attempt {
  pub readonly start: ProofOnly<Cellar>,
  pub readonly cellar: Cellar,
  pub readonly moves: List<Direction>,
}
  // Hints work from the moves alone, and a best result is their count.
  claim identical(some(@cellar), reached(@start, @moves))

pub fn Attempt.new(start: Cellar) -> Attempt {
  claim identical(result.start, start) and result.moves.is_empty()

  Attempt { start: proof_only(start), cellar: start, moves: [] }
}

// Takes up an attempt from its saved moves, or starts afresh if they leave nothing to play.
pub fn Attempt.resumed(start: Cellar, moves: [Direction]) -> Attempt {
  spec is_unfinished = reached(start, moves) is some(cellar) and not cellar.is_solved()
  claim identical(result.start, start)
  claim if is_unfinished { result.moves == moves } else { result.moves.is_empty() }

  if replay(start, moves) is some(cellar) and not cellar.is_solved() {
    return Attempt { start: proof_only(start), cellar, moves }
  }

  Attempt(start)
}

pub fn Attempt.move(edit self, direction: Direction) fails Obstacle {
  spec next = (old @cellar).moved(direction)
  claim if fails { next is none } else { identical(some(@cellar), next) }
  claim identical(@start, old @start)

  // A move that's refused costs nothing.
  claim if fails { identical(self, old self) } else { @moves == old @moves + [direction] }

  @cellar.move(direction)
  @moves.push(direction)
}

// Whether a move in this direction would bring a block to the landing's square, and leave a block
// of its size there, or none if that's 0.
spec fn would_land(landing: Block, direction: Direction, cellar: Cellar) -> Bool {
  cellar.moved(direction) is some(next)
    and (any i, block in next.blocks { block.at == landing.at and block != cellar.blocks[i] })
    and if landing.size == 0 { not is_occupied(next.blocks, landing.at) } else { next.blocks.has(landing) }
}

// Each square where a block would stop, with what's left on it, for every push that the porter
// could make now.
pub fn Attempt.forecast(self) -> List<Block> {
  claim every landing: Block {
    result.has(landing)
      == any direction in Direction.all { would_land(landing, direction, @cellar) }
  }

  // No outline hides another.
  claim result.all_distinct(landing => landing.at)

  var landings = List<Block>()
  for direction in Direction.all {
    next = @cellar.moved(direction) else continue
    spec earlier_landings = landings
    for i, block in next.blocks {
      invariant every landing: Block {
        landings.has(landing)
          == (earlier_landings.has(landing)
            or any j in 0..i { next.blocks[j] == landing and landing != @cellar.blocks[j] })
      }

      if block != @cellar.blocks[i] and not landings.has(block) { landings.push(block) }
    }
  }

  landings
}
