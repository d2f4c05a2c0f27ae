import ./cellar { Cellar }
import ./fingerprint { fingerprint }
import ./grid { Direction }
import ./helpers { played }
import ./solver { search_limit, solve }
import ./supply { lacks_ice }

test "each cellar is issued, and its par can't be beaten" {
  set_time_limit(2m)
  level = levels[each(0..levels.size)]
  puzzle = level.puzzle()
  :solvable(shortest) = solve(puzzle.start, 40_000) else panic("{level.name} wasn't solved")
  expect shortest.size == puzzle.par()
}

test "no two cellars share a name, since scores are saved under it" {
  expect Set.of(levels.map(level => level.name)).size == 20
}

const pinned: Str = embed "pinned/numbered.txt"

// If a cellar has to change, give it a new name too, or it'll inherit the old one's best results.
test "each name still stands for the cellar that its best result was for" {
  for level in levels {
    plan = level.plan.words().list().join(" ")
    expect pinned.lines().has("{level.name}: {level.drying_time} {plan}")
  }
}

test "The sacrifice can't be solved without its spare block" {
  level = levels[4]
  without_spare = played(level.plan.replace("2", "."), drying_time: level.drying_time)
  expect solve(without_spare, 40_000) == :impossible
}

test "Heavy goods is solved without its little block" {
  level = levels[17]
  expect played(level.plan.replace("2", "."), level.solution, level.drying_time).is_solved()
}

// How many positions a search could meet, wherever in the cellar it began.
fn open_positions(start: Cellar) -> Int {
  var seen = Set.of([fingerprint(start)]), waiting: List<Cellar> = [start]
  while waiting.pop() is some(cellar) {
    for direction in Direction.all {
      next = cellar.moved(direction) else continue
      if not next.is_solved() and not lacks_ice(next) and seen.add(fingerprint(next)) {
        waiting.push(next)
      }
    }
  }

  seen.size
}

// The solver's claims would all hold if it always gave up.
test "no numbered cellar has so many positions that a hint could give up" {
  set_time_limit(2m)
  start = levels[each(0..levels.size)].puzzle().start
  expect open_positions(start) <= search_limit(start)
}
