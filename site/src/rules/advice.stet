// Works out a hint from wherever the player has got to.
import ./cellar { Cellar }
import ./grid { Direction }
import ./puzzle { Puzzle }
import ./solver { solve }

// `go` has the steps as far as the next push, which is the last of them.
pub type Advice = go(List<Direction>) | go_back(moves: Int) | unsure

// `limit` is how many positions each search may look at.
pub fn advise(puzzle: Puzzle, played: [Direction], limit: Int) -> Advice {
  cellar = puzzle.after(played)
  if continuation(puzzle.solution, played) is some(rest) {
    return :go(through_next_push(rest, cellar))
  }

  match solve(cellar, limit) {
    :solvable(rest) => :go(through_next_push(rest, cellar))
    :impossible => :go_back(played.size - last_solvable(puzzle, played, limit))
    :undecided => :unsure
  }
}

// What's left of `moves` after `played`, or none if `played` has strayed from them or finished
// them.
pub fn continuation(moves: [Direction], played: [Direction]) -> List<Direction>? {
  if played.size >= moves.size or moves[..played.size] != played { return none }
  copy moves[played.size..]
}

fn through_next_push(moves: [Direction], cellar: Cellar) -> List<Direction> {
  var steps = List<Direction>(), square = cellar.porter
  for direction in moves {
    steps.push(direction)
    square = square.next(direction)
    if cellar.block_at(square) is not none { break }
  }

  steps
}

// How many moves had been played when the cellar was last known to be solvable. A lost cellar stays
// lost, so this can halve the range each time.
fn last_solvable(puzzle: Puzzle, played: [Direction], limit: Int) -> Int {
  var solvable = 0, lost = played.size
  while lost - solvable > 1 {
    middle = (solvable + lost) / 2
    if solve(puzzle.after(played[..middle]), limit) is :solvable(_) {
      solvable = middle
    } else {
      lost = middle
    }
  }

  solvable
}
