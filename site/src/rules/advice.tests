import random
import ./campaign { levels }
import ./helpers { moves_of, plan_of, random_cellar }
import ./model { Model }
import ./puzzle { Proposal, issue, replay }

fn advice_after(letters: Str, limit: Int = 10_000) -> Advice {
  advise(levels[0].puzzle(), moves_of(letters), limit)
}

test "a hint goes as far as the next push, on the issued solution or off it" {
  expect advice_after("") == :go(moves_of("RR"))
  expect advice_after("RRRU") == :go(moves_of("RD"))
  expect advice_after("RRRL") is :go([_, _, _, :down])
}

test "a lost cellar is traced back to the move that lost it" {
  expect advice_after("RRRR") == :go_back(1)
  expect advice_after("RDRULRLRL") == :go_back(6)
}

test "a search that gives up doesn't call the cellar lost" {
  expect advice_after("D", limit: 1) == :unsure
}

// With so low a limit, the solver can only decide the last few positions.
test "one bad push in a cellar that's too open to search costs one move, and not all of them" {
  plan = plan_of("@9.......a .......... a.......9. ..........")
  puzzle = Proposal { plan, solution: moves_of("RRRRRRRRDRDLLLLLLLL") }.issued()
    else panic("the solution doesn't solve it")

  // The player either follows the solution, or leaves it at once and does as well.
  blunder = moves_of(each("", "DU") + "RRRRRRRRDRDLLLLLLLULD")
  expect advise(puzzle, blunder, 100) == :go_back(1)
}

test "after random moves, a hint is on a shortest way, or goes back no farther than it must" {
  set_time_limit(2m)
  var rng = random.new(3), hints = 0, ways_back = 0
  for _ in 0..1000 {
    (start, first_model) = random_cellar(12, edit rng)
    :solvable(solution) = solve(start, 100_000) else continue
    puzzle = issue(start, solution) else continue

    // `models` has the position before each move, and after the last.
    var played = List<Direction>(), models = List.filled(1, first_model)
    for _ in 0..rng.below(25) {
      direction = Direction.all[rng.below(4)]
      next = models[played.size].after(direction.letter[0]) else continue
      if next.is_solved() { break }
      played.push(direction)
      models.push(next)
    }

    now = models[played.size]
    match advise(puzzle, played, 100_000) {
      :go(steps) => {
        var model = now
        for i, direction in steps {
          next = model.after(direction.letter[0]) else panic("a hint's move was refused")
          is_push = next.ice != model.ice
          expect is_push == (i == steps.size - 1)
          model = next
        }

        expect model.fewest_moves().map(rest => steps.size + rest) == now.fewest_moves()
        hints += 1
      }
      :go_back(moves) => {
        expect models.find_where(model => model.fewest_moves() is none) == models.size - moves
        ways_back += 1
      }
      :unsure => panic("such a small cellar should be decided")
    }
  }

  expect hints >= 100 and ways_back >= 20
}

test "where the solver gives up, the way back still ends just before a position it can't solve" {
  var rng = random.new(4), before_giving_up = 0
  for _ in 0..600 {
    puzzle = levels[rng.below(8)].puzzle()
    limit = rng.between(5, 100)
    var played = List<Direction>()
    for _ in 0..rng.below(30) {
      next = played + [Direction.all[rng.below(4)]]
      if replay(puzzle.start, next) is some(cellar) and not cellar.is_solved() { played = next }
    }

    :go_back(moves) = advise(puzzle, played, limit) else continue
    verdict = solve(puzzle.after(played[..played.size - moves + 1]), limit)
    expect verdict is not :solvable(_)
    if verdict is :undecided { before_giving_up += 1 }
  }

  expect before_giving_up >= 20
}

// Up to this many random moves, which stop short of a win. `models` gains the position after each.
fn wander(count: Int, edit moves: List<Direction>, edit models: List<Model>, edit rng: random.Rng) {
  for _ in 0..rng.below(count + 1) {
    direction = Direction.all[rng.below(4)]
    next = models[moves.size].after(direction.letter[0]) else continue
    if next.is_solved() { return }
    moves.push(direction)
    models.push(next)
  }
}

fn positions(start: Model, moves: [Direction]) -> List<Model> {
  var models = List.filled(1, start)
  for made, direction in moves {
    models.push(models[made].after(direction.letter[0]) else panic("a move was refused"))
  }

  models
}

// With such low limits, the solver gives up on many of these.
test "on a solution that wanders, a hint follows it with no loops, and the way back returns to it" {
  set_time_limit(2m)
  var rng = random.new(5), by_other_steps = 0, loops_left_out = 0, ways_back = 0
  for _ in 0..20_000 {
    (start, first_model) = random_cellar(12, edit rng)
    var solution = List<Direction>(), wandered = List.filled(1, first_model)
    wander(20, edit solution, edit wandered, edit rng)
    partway = replay(start, solution) else panic("a move was refused")
    :solvable(rest) = solve(partway, 10_000) else continue
    puzzle = issue(start, solution + rest) else continue
    course = positions(first_model, puzzle.solution)

    var played = copy puzzle.solution[..rng.below(puzzle.par())]
    var models = positions(first_model, played)
    wander(if rng.below(2) == 0 { 8 } else { 60 }, edit played, edit models, edit rng)
    advice = advise(puzzle, played, rng.between(1, 50))
    if course.find(models[played.size]) is some(point) {
      :go(steps) = advice else panic("there's no hint on the solution")
      way = positions(course[point], steps)
      expect Set.of(way).size == way.size
      expect every i in 1..way.size {
        any j in 1..course.size { course[j - 1] == way[i - 1] and course[j] == way[i] }
      }

      expect way.find_where(model => model.ice != way[0].ice) == steps.size
      if not puzzle.solution.starts_with(played) { by_other_steps += 1 }
      if not puzzle.solution[point..].starts_with(steps) { loops_left_out += 1 }
    } else if advice is :go_back(moves) {
      expect not models[models.size - moves..].any(model => course.has(model))
      ways_back += 1
    }
  }

  expect by_other_steps >= 100 and loops_left_out >= 100 and ways_back >= 100
}
