// Finds a shortest solution by a breadth-first search, using the same moves as the player.
import ./cellar { Cellar }
import ./fingerprint { describes, fingerprint, one_fingerprint_means_alike }
import ./grid { Direction }
import ./likeness {
  alike_cellars_allow_the_same, alike_cellars_stay_alike, is_same_place, look_alike,
}
import ./puzzle { is_solvable, reached, solves, the_rest_solves }
import ./supply { lacks_ice, looks_lost }

part proofs/solver

// The most positions that the page looks at in one search, which is more than any numbered cellar
// has. It's lower for a crowded cellar, since each of its positions takes more memory.
pub fn search_limit(cellar: Cellar) -> Int {
  1_500_000 / max(cellar.blocks.size + cellar.water.puddles().size, 10)
}

pub type Verdict = solvable(List<Direction>) | impossible | undecided

// How the search first reached a position. `parent` is the step before, in the list of steps.
type Step { parent: Int?, direction: Direction }

// The verdict is `undecided` if it would take more than `limit` positions to tell.
pub fn solve(start: Cellar, limit: Int) -> Verdict {
  claim if result is :solvable(moves) { solves(moves, start) and needs_at_least(moves.size, start) }
  claim if result is :impossible { not is_solvable(start) }

  if start.is_solved() { return :solvable([]) }
  if lacks_ice(start) { return :impossible }
  var steps = List<Step>(), seen = Set.of([fingerprint(start)]), queue = Deque<(Cellar, Int?)>()
  queue.push_back((start, none))

  // These are all the positions that have been queued, and how many of them are done with.
  spec var found: [Found] = [Found { cellar: start, depth: 0 }]
  spec var done = 0

  while queue.pop_front() is some((cellar, parent)) {
    invariant are_linked(steps) and are_reached(queue.items(), steps, start)
    invariant is_queue_of(found, done, queue.items(), steps) and are_all_found(seen, found)
    invariant is_breadth_first(found, done, start)

    if steps.size > limit { return :undecided }
    spec here = found[done]
    for tried, direction in Direction.all {
      invariant are_linked(steps) and are_reached(queue.items(), steps, start)
      invariant is_reached(cellar, parent, steps, start)
      invariant is_queue_of(found, done + 1, queue.items(), steps) and are_all_found(seen, found)
      invariant is_breadth_first(found, done, start) and identical(found[done], here)
      invariant identical(here.cellar, cellar) and here.depth == way_to(parent, steps).size
      invariant every earlier in Direction.all[..tried] { is_followed(here, earlier, found) }

      var next = cellar
      next.move(direction) catch _ { continue }
      if cellar.is_push(direction) {
        if next.is_solved() {
          proof solutions_lie_deeper(found, done, start)
          return :solvable(moves_to(parent, steps) + [direction])
        }

        if lacks_ice(next) { continue }
      }

      prove not next.is_solved()
      key = fingerprint(next)
      proof a_seen_position_is_covered(key, next, seen, found, done, start)
      if not seen.add(key) { continue }
      spec found = found + [Found { cellar: next, depth: here.depth + 1 }]
      queue.push_back((next, steps.size))
      steps.push(Step { parent, direction })
    }

    spec done += 1
  }

  proof solutions_lie_deeper(found, done, start)
  :impossible
}

spec fn needs_at_least(count: Int, start: Cellar) -> Bool {
  every moves: List<Direction> {
    if solves(moves, start) { moves.size >= count }
  }
}

fn moves_to(last: Int?, steps: [Step]) -> List<Direction> {
  proved require are_linked(steps)
  claim result == way_to(last, steps)

  var moves = List<Direction>(), at = last
  while at is some(index) {
    invariant way_to(last, steps) == way_to(at, steps) + moves.reversed()

    moves.push(steps[index].direction)
    at = steps[index].parent
  }

  moves.reversed()
}
