// Works out a hint from wherever the player has got to.
import ./cellar { Cellar }
import ./course { end_on_the_solution, last_on_the_solution }
import ./grid { Direction }
import ./puzzle { Puzzle, is_solvable, reached, solves, the_rest_solves }
import ./solver { solve }

// `go` has the steps as far as the next push, which is the last of them.
pub type Advice = go(List<Direction>) | go_back(moves: Int) | unsure

// Whether the moves can all be made, and leave the cellar solvable.
spec fn is_safe(moves: [Direction], cellar: Cellar) -> Bool {
  reached(cellar, moves) is some(next) and is_solvable(next)
}

// Whether the solver can finish from before this move, and rules out just the positions since.
spec fn is_seen_to_lose(move: Int, puzzle: Puzzle, played: [Direction], limit: Int) -> Bool {
  every made in 0..=played.size {
    verdict = solve(puzzle.after(played[..made]), limit)
    (verdict is :impossible) == (made > move) and (made != move or verdict is :solvable(_))
  }
}

// `limit` is how many positions each search may look at.
pub fn advise(puzzle: Puzzle, played: [Direction], limit: Int) -> Advice {
  // Following a hint never loses the cellar, and going back always finds it solvable.
  claim if result is :go(steps) {
    reached(puzzle.start, played) is some(now)
      and is_safe(steps, now)
      and (steps.size > 0 or now.is_solved())
  }

  claim if result is :go_back(moves) {
    0 <= moves <= played.size and is_safe(played[..played.size - moves], puzzle.start)
  }

  // The player is only told that there's no way to finish if that's so.
  claim if result is :go_back(_) { not is_safe(played, puzzle.start) }

  // On the issued solution there are always directions, however the player got there.
  claim if end_on_the_solution(played, puzzle) { result is :go(_) }

  // Going back keeps every move up to the last time that the cellar was on it.
  claim if result is :go_back(moves) {
    every made in 0..=played.size {
      if end_on_the_solution(played[..made], puzzle) { played.size - moves >= made }
    }
  }

  // If the solver can tell which move lost the cellar, every move before that one is kept.
  claim if result is :go_back(moves) {
    every kept in 0..played.size {
      if is_seen_to_lose(kept, puzzle, played, limit) { played.size - moves >= kept }
    }
  }

  cellar = puzzle.after(played)
  (met, way_on) = last_on_the_solution(puzzle, played)
  if met == played.size { return :go(through_next_push(way_on, cellar)) }

  match solve(cellar, limit) {
    :solvable(rest) => :go(through_next_push(rest, cellar))
    :impossible => :go_back(played.size - last_solvable(puzzle, played, met, limit))
    :undecided => :unsure
  }
}

fn through_next_push(moves: [Direction], cellar: Cellar) -> List<Direction> {
  proved require solves(moves, cellar)
  claim is_safe(result, cellar) and (result.size > 0 or cellar.is_solved())

  var steps = List<Direction>(), now = cellar
  for direction in moves {
    steps.push(direction)
    if now.is_push(direction) { break }
    now.must_move(direction)
  }

  proof the_rest_solves(moves, cellar, steps.size)
  steps
}

// How many moves had been played when the cellar was last known to be solvable, which it was after
// `known` of them. A lost cellar stays lost, so this can halve the range each time.
fn last_solvable(puzzle: Puzzle, played: [Direction], known: Int, limit: Int) -> Int {
  proved require 0 <= known <= played.size and is_safe(played[..known], puzzle.start)
  claim known <= result <= played.size
  claim is_safe(played[..result], puzzle.start)
  claim every kept in 0..played.size {
    if is_seen_to_lose(kept, puzzle, played, limit) { result >= kept }
  }

  // A position that the solver gives up on may not be lost, so this looks past those first.
  var solvable = known, not_ruled_out = known, lost = played.size
  while lost - not_ruled_out > 1 {
    // `solvable` only moves up to a position that the solver has solved.
    invariant is_safe(played[..solvable], puzzle.start)
    invariant every kept in 0..played.size {
      if is_seen_to_lose(kept, puzzle, played, limit) {
        kept < lost and (not_ruled_out < kept or solvable >= kept)
      }
    }

    middle = (not_ruled_out + lost) / 2
    verdict = solve(puzzle.after(played[..middle]), limit)
    if verdict is :impossible { lost = middle } else { not_ruled_out = middle }
    if verdict is :solvable(_) { solvable = middle }
  }

  // If it gave up just before the cellar was seen to be lost, this settles for somewhere earlier.
  spec surely_solvable = solvable
  var unsolved = not_ruled_out
  while unsolved - solvable > 1 {
    invariant surely_solvable <= solvable <= unsolved <= played.size

    middle = (solvable + unsolved) / 2
    if solve(puzzle.after(played[..middle]), limit) is :solvable(_) {
      solvable = middle
    } else {
      unsolved = middle
    }
  }

  solvable
}
