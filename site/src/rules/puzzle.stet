// A cellar with a solution. It's all that the page can play, apart from a trial in the workshop,
// and `issue` is the only way to get one.
import ./cellar { Cellar }
import ./grid { Direction }
import ./plan { Plan }

pub type Puzzle { pub readonly start: Cellar, pub readonly solution: List<Direction> }
  claim solves(@solution, @start) and not @start.is_solved()

  // The solution makes no move after the last bay is filled.
  claim every made in 0..@solution.size { not solves(@solution[..made], @start) }

// Where some moves lead: each is made in turn, and none may be refused.
pub spec fn reached(start: Cellar, moves: [Direction]) -> Cellar? {
  last = moves.last() else return start
  (try reached(start, moves[..moves.size - 1])).moved(last)
}

pub spec fn solves(moves: [Direction], start: Cellar) -> Bool {
  reached(start, moves) is some(end) and end.is_solved()
}

pub spec fn is_solvable(cellar: Cellar) -> Bool {
  any moves: List<Direction> { solves(moves, cellar) }
}

// A solution that's broken off partway leaves a cellar which the rest of it solves.
pub proof fn the_rest_solves(moves: [Direction], start: Cellar, made: Int) {
  require solves(moves, start), 0 <= made <= moves.size
  claim reached(start, moves[..made]) is some(partway) and solves(moves[made..], partway)

  moves_join(start, moves[..made], moves[made..])
}

proof fn moves_join(start: Cellar, first: [Direction], second: [Direction]) {
  claim match reached(start, first) {
    some(partway) => identical(reached(start, first + second), reached(partway, second))
    none => reached(start, first + second) is none
  }

  if second.size > 0 { moves_join(start, first, second[..second.size - 1]) }
}

// The cellar after these moves, or none if one of them is refused.
pub fn replay(start: Cellar, moves: [Direction]) -> Cellar? {
  claim identical(result, reached(start, moves))

  var cellar = start
  for made, direction in moves {
    invariant identical(some(cellar), reached(start, moves[..made]))

    cellar.move(direction) catch _ { return none }
  }

  cellar
}

// Whoever proposed the solution, it's replayed here by the rules that the player's moves follow.
// All of it has to replay, though the puzzle keeps it only as far as the win.
pub fn issue(take start: Cellar, solution: [Direction]) -> Puzzle? {
  claim (result is not none) == (solves(solution, start) and not start.is_solved())
  claim if result is some(puzzle) {
    identical(puzzle.start, start) and solution.starts_with(puzzle.solution)
  }

  if start.is_solved() { return none }
  end = try replay(start, solution)
  if not end.is_solved() { return none }
  Puzzle { start, solution: solution[..try moves_to_win(solution, start)] }
}

// How many of the moves it takes to fill the last bay. This is none if they run out first, or one
// is refused on the way.
pub fn moves_to_win(moves: [Direction], start: Cellar) -> Int? {
  claim if result is some(count) { 0 <= count <= moves.size and solves(moves[..count], start) }
  claim every made in 0..(result else moves.size + 1) { not solves(moves[..made], start) }

  var cellar = start
  for made, direction in moves {
    invariant identical(some(cellar), reached(start, moves[..made]))
    invariant every fewer in 0..made { not solves(moves[..fewer], start) }

    if cellar.is_solved() { return made }
    cellar.move(direction) catch _ {
      // A refused move spoils every longer run of them.
      prove every more in made + 1..=moves.size { reached(start, moves[..more]) is none } by {
        moves_join(start, moves[..made + 1], moves[made + 1..more])
      }

      return none
    }
  }

  if cellar.is_solved() { moves.size } else { none }
}

// A cellar and a supposed solution, which nothing has checked yet.
pub data Proposal { plan: Plan, solution: List<Direction> }

pub fn Proposal.issued(self) -> Puzzle? { issue(try @plan.cellar(), @solution) }

pub fn Puzzle.par(self) -> Int { @solution.size }

// The cellar after some moves, which have to be ones that it allows.
pub fn Puzzle.after(self, moves: [Direction]) -> Cellar {
  claim identical(some(result), reached(@start, moves))

  replay(@start, moves) else panic("one of the moves was refused")
}
