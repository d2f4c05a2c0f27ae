// The positions that an issued solution goes through. They're known by how they look, and not by
// the steps that led to them.
import ./cellar { Cellar }
import ./fingerprint {
  alike_means_one_fingerprint, describes, fingerprint, one_fingerprint_means_alike,
}
import ./grid { Direction }
import ./likeness { alike_cellars_stay_alike, is_same_place, look_alike }
import ./puzzle { Puzzle, reached, solves, the_rest_solves }

// Whether the cellar looks as it does after this many of the solution's moves.
spec fn is_at(point: Int, cellar: Cellar, puzzle: Puzzle) -> Bool {
  0 <= point <= puzzle.solution.size
    and reached(puzzle.start, puzzle.solution[..point]) is some(there)
    and look_alike(cellar, there)
}

// Whether the moves lead to a cellar that looks as it does at some point of the solution.
pub spec fn end_on_the_solution(moves: [Direction], puzzle: Puzzle) -> Bool {
  reached(puzzle.start, moves) is some(cellar) and any point: Int { is_at(point, cellar, puzzle) }
}

// How many of the moves had been played when the cellar was last on the solution, and the moves by
// which that wins from there.
pub fn last_on_the_solution(puzzle: Puzzle, played: [Direction]) -> (Int, List<Direction>) {
  claim 0 <= result.0 <= played.size
  claim reached(puzzle.start, played[..result.0]) is some(there) and solves(result.1, there)
  claim every made in result.0 + 1..=played.size { not end_on_the_solution(played[..made], puzzle) }

  course = Course(puzzle)
  var cellar = puzzle.start, met = 0
  prove is_at(0, cellar, puzzle)
  for made, direction in played {
    invariant identical(some(cellar), reached(puzzle.start, played[..made]))
    invariant is_same_place(cellar, puzzle.start)
    invariant 0 <= met <= made and end_on_the_solution(played[..met], puzzle)
    invariant every since in met + 1..=made { not end_on_the_solution(played[..since], puzzle) }

    cellar.must_move(direction)
    if course.point_of(cellar) is not none { met = made + 1 }
  }

  (met, course.way_from(puzzle.after(played[..met])))
}

// For each position's fingerprint, `latest` has the last point of the solution that's like it.
type Course { puzzle: Puzzle, latest: Map<List<Int>, Int> }
  claim is_index(@latest, @puzzle.solution.size, @puzzle)

spec fn is_index(latest: Map<List<Int>, Int>, last: Int, puzzle: Puzzle) -> Bool {
  (every key, point in latest { 0 <= point <= last and is_key(key, point, puzzle) })
    and every point in 0..=last {
      any key, found in latest { is_key(key, point, puzzle) and found >= point }
    }
}

spec fn is_key(key: [Int], point: Int, puzzle: Puzzle) -> Bool {
  reached(puzzle.start, puzzle.solution[..point]) is some(there)
    and is_same_place(there, puzzle.start)
    and describes(key, there)
}

fn Course.new(puzzle: Puzzle) -> Course {
  claim identical(result.puzzle, puzzle)

  var cellar = puzzle.start, latest = Map<List<Int>, Int>()
  latest[fingerprint(cellar)] = 0
  for made, direction in puzzle.solution {
    invariant identical(some(cellar), reached(puzzle.start, puzzle.solution[..made]))
    invariant is_same_place(cellar, puzzle.start) and is_index(latest, made, puzzle)

    cellar.must_move(direction)
    latest[fingerprint(cellar)] = made + 1
  }

  Course { puzzle, latest }
}

// The last point of the solution at which the cellar looks like this, if there is one.
fn Course.point_of(self, cellar: Cellar) -> Int? {
  proved require is_same_place(cellar, @puzzle.start)
  claim if result is some(point) { is_at(point, cellar, @puzzle) }
  claim every point: Int {
    if is_at(point, cellar, @puzzle) { result is some(last) and last >= point }
  }

  key = fingerprint(cellar)
  prove every other, _ in @latest {
    every point in 0..=@puzzle.solution.size {
      if is_key(other, point, @puzzle) { is_at(point, cellar, @puzzle) == (other == key) }
    }
  } by {
    if reached(@puzzle.start, @puzzle.solution[..point]) is some(there) {
      if look_alike(cellar, there) { alike_means_one_fingerprint(cellar, key, there, other) }
      if other == key { one_fingerprint_means_alike(key, cellar, there) }
    }
  }

  @latest.get(key)
}

// Each move is the one that the solution made when it was last in that position, which leaves out
// any that only led back there.
fn Course.way_from(self, start: Cellar) -> List<Direction> {
  proved require any point: Int { is_at(point, start, @puzzle) }
  claim solves(result, start)

  var cellar = start, moves = List<Direction>()
  loop {
    invariant identical(some(cellar), reached(start, moves))
    invariant is_same_place(cellar, @puzzle.start)
      and any point: Int { is_at(point, cellar, @puzzle) }

    point = @point_of(cellar) else panic("the cellar has left the solution")
    direction = @puzzle.solution.get(point) else return moves
    spec before = cellar
    cellar.must_move(direction)
    proof its_move_stays_on_the_solution(before, cellar, point, @puzzle)
    moves.push(direction)
  }
}

proof fn its_move_stays_on_the_solution(before: Cellar, after: Cellar, point: Int, puzzle: Puzzle) {
  require is_at(point, before, puzzle), point < puzzle.solution.size
  require identical(before.moved(puzzle.solution[point]), some(after))
  claim is_at(point + 1, after, puzzle)

  the_rest_solves(puzzle.solution, puzzle.start, point + 1)
  if reached(puzzle.start, puzzle.solution[..point]) is some(there) {
    alike_cellars_stay_alike(before, there, puzzle.solution[point])
  }
}
