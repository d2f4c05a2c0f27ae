// One try at a puzzle: the moves so far, and where they've led.
import ./cellar { Cellar }
import ./grid { Direction }
import ./ice { Block, Obstacle }
import ./puzzle { Puzzle }

pub type Attempt { pub readonly cellar: Cellar, pub readonly moves: List<Direction> }

pub fn Attempt.new(puzzle: Puzzle) -> Attempt { Attempt { cellar: puzzle.start, moves: [] } }

pub fn Attempt.move(edit self, direction: Direction) fails Obstacle {
  // A move that's refused costs nothing.
  claim if fails { identical(self, old self) } else { @moves == old @moves + [direction] }

  @cellar.move(direction)
  @moves.push(direction)
}

// Where each block would end up, for every push that the porter could make now.
pub fn Attempt.forecast(self) -> List<Block> {
  var landings = List<Block>()
  for direction in Direction.all {
    var next = copy @cellar
    next.move(direction) catch _ { continue }
    for i, block in next.blocks {
      if block != @cellar.blocks[i] and not landings.has(block) { landings.push(block) }
    }
  }

  landings
}
