import ./helpers { played }
import ./solver { solve }

test "each cellar is issued, and its par can't be beaten" {
  set_time_limit(2m)
  level = levels[each(0..levels.size)]
  puzzle = level.puzzle()
  :solvable(shortest) = solve(puzzle.start, 40_000) else panic("{level.name} wasn't solved")
  expect shortest.size == puzzle.par()
}

test "no two cellars share a name, since scores are saved under it" {
  expect Set.of(levels.map(level => level.name)).size == 20
}

const pinned: Str = embed "pinned/numbered.txt"

// If a cellar has to change, give it a new name too, or it'll inherit the old one's best results.
test "each name still stands for the cellar that its best result was for" {
  for level in levels {
    plan = level.plan.words().list().join(" ")
    expect pinned.lines().has("{level.name}: {level.drying_time} {plan}")
  }
}

test "The sacrifice can't be solved without its spare block" {
  level = levels[4]
  without_spare = played(level.plan.replace("2", "."), drying_time: level.drying_time)
  expect solve(without_spare, 40_000) == :impossible
}
