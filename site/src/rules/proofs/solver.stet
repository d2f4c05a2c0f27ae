// Why the search is right. Its steps spell out the way to each position in the queue, so what it
// finds is a solution. Every move from a position that it's done with leads to one that it has
// found, or to one that's lost, so any solution has to go through the queue.
part of solver

// Each step's parent comes before it.
spec fn are_linked(steps: [Step]) -> Bool {
  every i, step in steps {
    if step.parent is some(parent) { 0 <= parent < i }
  }
}

// The moves from the start, through each step's parent, to the last step.
spec fn way_to(last: Int?, steps: [Step]) -> [Direction] {
  index = last else return []
  step = steps.get(index) else return []
  way_to(step.parent, steps[..index]) + [step.direction]
}

spec fn is_reached(cellar: Cellar, last: Int?, steps: [Step], start: Cellar) -> Bool {
  (if last is some(index) { 0 <= index < steps.size })
    and identical(some(cellar), reached(start, way_to(last, steps)))
}

spec fn are_reached(queue: [(Cellar, Int?)], steps: [Step], start: Cellar) -> Bool {
  every entry in queue { is_reached(entry.0, entry.1, steps, start) }
}

// A position that has been queued, and how many moves it took.
spec data Found { cellar: Cellar, depth: Int }

// The queue holds the positions from `first` on.
spec fn is_queue_of(found: [Found], first: Int, queue: [(Cellar, Int?)], steps: [Step]) -> Bool {
  0 <= first and found.size == first + queue.size and every i, entry in queue {
    identical(entry.0, found[first + i].cellar)
      and way_to(entry.1, steps).size == found[first + i].depth
  }
}

spec fn are_all_found(seen: Set<List<Int>>, found: [Found]) -> Bool {
  every key in seen {
    any it in found { describes(key, it.cellar) }
  }
}

// Whether a position like this one has been found, in no more than this many moves.
spec fn is_covered(cellar: Cellar, depth: Int, found: [Found]) -> Bool {
  any it in found { look_alike(cellar, it.cellar) and it.depth <= depth }
}

spec fn is_followed(from: Found, direction: Direction, found: [Found]) -> Bool {
  not from.cellar.allows(direction)
    or from.cellar.moved(direction) is some(next)
      and (looks_lost(next) or is_covered(next, from.depth + 1, found))
}

spec fn is_breadth_first(found: [Found], done: Int, start: Cellar) -> Bool {
  are_unsolved = every it in found {
    not it.cellar.is_solved() and is_same_place(it.cellar, start)
  }

  are_in_order = every i, earlier in found {
    every j, later in found {
      (if i <= j { earlier.depth <= later.depth })
        and (if i >= done { later.depth <= earlier.depth + 1 })
    }
  }

  are_followed = every i, it in found {
    every direction: Direction {
      if i < done { is_followed(it, direction, found) }
    }
  }

  0 <= done <= found.size
    and is_covered(start, 0, found)
    and are_unsolved
    and are_in_order
    and are_followed
}

proof fn a_seen_position_is_covered(
  key: List<Int>,
  cellar: Cellar,
  seen: Set<List<Int>>,
  found: [Found],
  done: Int,
  start: Cellar,
) {
  require is_breadth_first(found, done, start), done < found.size, are_all_found(seen, found)
  require is_same_place(cellar, start), describes(key, cellar)
  claim if seen.has(key) { is_covered(cellar, found[done].depth + 1, found) }

  prove every it in found {
    if describes(key, it.cellar) { look_alike(cellar, it.cellar) }
  } by {
    one_fingerprint_means_alike(key, cellar, it.cellar)
  }
}

// Whether the queue still has a position that took fewer moves than this.
spec fn is_beyond_the_search(depth: Int, found: [Found], done: Int) -> Bool {
  0 <= done < found.size and found[done].depth < depth
}

// A solution is longer than the way to the head of the queue, so there's none if that's empty.
proof fn solutions_lie_deeper(found: [Found], done: Int, start: Cellar) {
  require is_breadth_first(found, done, start)
  claim every moves: List<Direction> {
    if solves(moves, start) { is_beyond_the_search(moves.size, found, done) }
  } by {
    a_solution_is_followed(moves, moves.size, found, done, start)
  }
}

proof fn a_solution_is_followed(
  moves: [Direction],
  made: Int,
  found: [Found],
  done: Int,
  start: Cellar,
) {
  require is_breadth_first(found, done, start), solves(moves, start), 0 <= made <= moves.size
  require moves.size <= Size.max_items()
  claim is_beyond_the_search(made, found, done)
    or reached(start, moves[..made]) is some(cellar) and is_covered(cellar, made, found)

  the_rest_solves(moves, start, made)
  if made > 0 {
    a_solution_is_followed(moves, made - 1, found, done, start)
    if reached(start, moves[..made - 1]) is some(before)
        and reached(start, moves[..made]) is some(after) {
      prove identical(before.moved(moves[made - 1]), some(after))
      prove is_solvable(after)
      prove every i, it in found {
        if i < done and look_alike(before, it.cellar) { is_covered(after, it.depth + 1, found) }
      } by {
        alike_cellars_allow_the_same(before, it.cellar, moves[made - 1])
        alike_cellars_stay_alike(before, it.cellar, moves[made - 1])
        prove is_followed(it, moves[made - 1], found)
      }
    }
  }
}
