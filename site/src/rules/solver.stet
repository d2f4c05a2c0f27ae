// Finds a shortest solution by a breadth-first search, using the same moves as the player.
import ./cellar { Cellar }
import ./fingerprint { fingerprint }
import ./grid { Direction }
import ./puzzle { reached, solves }
import ./supply { lacks_ice }

// The most positions that the page looks at in one search, which is more than any numbered cellar
// has. It's lower for a crowded cellar, since each of its positions takes more memory.
pub fn search_limit(cellar: Cellar) -> Int {
  1_500_000 / max(cellar.blocks.size + cellar.water.puddles().size, 10)
}

pub type Verdict = solvable(List<Direction>) | impossible | undecided

// How the search first reached a position. `parent` is the step before, in the list of steps.
type Step { parent: Int?, direction: Direction }

// The verdict is `undecided` if it would take more than `limit` positions to tell.
pub fn solve(start: Cellar, limit: Int) -> Verdict {
  claim if result is :solvable(moves) { solves(moves, start) }

  if start.is_solved() { return :solvable([]) }
  if lacks_ice(start) { return :impossible }
  var steps = List<Step>(), seen = Set.of([fingerprint(start)]), queue = Deque<(Cellar, Int?)>()
  queue.push_back((start, none))

  while queue.pop_front() is some((cellar, parent)) {
    invariant are_linked(steps) and are_reached(queue.items(), steps, start)

    if steps.size > limit { return :undecided }
    for direction in Direction.all {
      invariant are_linked(steps) and are_reached(queue.items(), steps, start)
      invariant is_reached(cellar, parent, steps, start)

      var next = cellar
      next.move(direction) catch _ { continue }
      if cellar.block_at(next.porter) is not none {
        if next.is_solved() { return :solvable(moves_to(parent, steps) + [direction]) }
        if lacks_ice(next) { continue }
      }

      if not seen.add(fingerprint(next)) { continue }
      queue.push_back((next, steps.size))
      steps.push(Step { parent, direction })
    }
  }

  :impossible
}

// Each step's parent comes before it.
spec fn are_linked(steps: [Step]) -> Bool {
  every i, step in steps {
    if step.parent is some(parent) { 0 <= parent < i }
  }
}

// The moves from the start, through each step's parent, to the last step.
spec fn way_to(last: Int?, steps: [Step]) -> [Direction] {
  index = last else return []
  step = steps.get(index) else return []
  way_to(step.parent, steps[..index]) + [step.direction]
}

spec fn is_reached(cellar: Cellar, last: Int?, steps: [Step], start: Cellar) -> Bool {
  (if last is some(index) { 0 <= index < steps.size })
    and identical(some(cellar), reached(start, way_to(last, steps)))
}

spec fn are_reached(queue: [(Cellar, Int?)], steps: [Step], start: Cellar) -> Bool {
  every entry in queue { is_reached(entry.0, entry.1, steps, start) }
}

fn moves_to(last: Int?, steps: [Step]) -> List<Direction> {
  proved require are_linked(steps)
  claim result == way_to(last, steps)

  var moves = List<Direction>(), at = last
  while at is some(index) {
    invariant way_to(last, steps) == way_to(at, steps) + moves.reversed()

    moves.push(steps[index].direction)
    at = steps[index].parent
  }

  moves.reversed()
}
