import random
import ./puzzle
import ./helpers { moves_of, played, random_cellar }

test "the solver finds the shortest way, or knows that there's none" {
  expect solve(played("@... .3.a"), 1000) == :solvable(moves_of("DRR"))
  expect solve(played("@3..a"), 1000) == :impossible
  expect solve(played("@5.a"), 1000) == :impossible
}

test "the solver paces about if the floor has to dry first" {
  :solvable(moves) = solve(played(".@4~~a", drying_time: 4), 1000) else panic("it wasn't solved")
  expect moves.size == 7
}

test "the solver doesn't call a cellar impossible just because it gave up" {
  expect solve(played("@... .3.a"), 1) == :undecided
}

// Tries every sequence of moves, with none of the solver's shortcuts.
fn can_solve_within(cellar: Cellar, moves: Int) -> Bool {
  cellar.is_solved()
    or moves > 0 and Direction.all.any(direction => {
      var next = cellar
      next.move(direction) catch _ { return false }
      can_solve_within(next, moves - 1)
    })
}

test "the solver agrees with trying every sequence of moves" {
  var rng = random.new(1), solved = 0
  for _ in 0..300 {
    var marks: List<Text> = ["@", "3", "2", "a", "~", "~", "=", ".", ".", ".", ".", "."]
    rng.shuffle(edit marks)
    cellar = played(marks.chunks(4).map(row => row.join("")).join(" "), drying_time: 3)
    match solve(cellar, 100_000) {
      :solvable(moves) => {
        expect puzzle.issue(cellar, moves) is not none
        expect not can_solve_within(cellar, min(moves.size - 1, 9))
        solved += 1
      }
      :impossible => expect not can_solve_within(cellar, 7)
      :undecided => panic("such a small cellar should be decided")
    }
  }

  expect solved >= 20
}

// These cellars have up to four blocks of any size, several bays, and any drying time.
test "the solver finds as short a solution as the model does, or agrees that there's none" {
  set_time_limit(2m)
  var rng = random.new(2), solved = 0, with_several_bays = 0, lost_with_enough_ice = 0
  for _ in 0..3000 {
    (cellar, model) = random_cellar(16, edit rng)
    match solve(cellar, 1_000_000) {
      :solvable(moves) => {
        expect model.fewest_moves() == moves.size
        if moves.size > 0 { solved += 1 }
        if cellar.sizes_wanted().size > 1 { with_several_bays += 1 }
      }
      :impossible => {
        expect model.fewest_moves() is none
        if not lacks_ice(cellar) { lost_with_enough_ice += 1 }
      }
      :undecided => panic("such a small cellar should be decided")
    }
  }

  expect solved >= 800 and with_several_bays >= 100 and lost_with_enough_ice >= 1000
}
