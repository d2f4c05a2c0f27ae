import random
import ./puzzle
import ./helpers { moves_of, played }

test "it finds the shortest way, or knows that there's none" {
  expect solve(played("@... .3.a"), 1000) == :solvable(moves_of("DRR"))
  expect solve(played("@3..a"), 1000) == :impossible
  expect solve(played("@5.a"), 1000) == :impossible
}

test "it paces about if the floor has to dry first" {
  :solvable(moves) = solve(played(".@4~~a", drying_time: 4), 1000) else panic("it wasn't solved")
  expect moves.size == 7
}

test "it doesn't call a cellar impossible just because it gave up" {
  expect solve(played("@... .3.a"), 1) == :undecided
}

// Tries every sequence of moves, with none of the solver's shortcuts.
fn can_solve_within(cellar: Cellar, moves: Int) -> Bool {
  cellar.is_solved()
    or moves > 0 and Direction.all.any(direction => {
      var next = cellar
      next.move(direction) catch _ { return false }
      can_solve_within(next, moves - 1)
    })
}

test "it agrees with trying every sequence of moves" {
  var rng = random.new(1), solved = 0
  for _ in 0..300 {
    var marks: List<Text> = ["@", "3", "2", "a", "~", "~", "=", ".", ".", ".", ".", "."]
    rng.shuffle(edit marks)
    cellar = played(marks.chunks(4).map(row => row.join("")).join(" "), drying_time: 3)
    match solve(cellar, 100_000) {
      :solvable(moves) => {
        expect puzzle.issue(cellar, moves) is not none
        expect not can_solve_within(cellar, min(moves.size - 1, 9))
        solved += 1
      }
      :impossible => expect not can_solve_within(cellar, 7)
      :undecided => panic("such a small cellar should be decided")
    }
  }

  expect solved >= 20
}
