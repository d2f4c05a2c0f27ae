// What the maker's own solution is worth, on a plan that may have changed since it was played.
import ./cellar { Cellar }
import ./grid { Direction }
import ./plan { Plan }
import ./puzzle { Proposal, moves_to_win, solves }
import ./report { Report }
import ./walks { legs_of, with_needed_waits, with_shortest_walks }

// Any plan with a porter and a bay can be tried. One with no bay would start solved.
pub fn trial_start(plan: Plan) -> Cellar? {
  cellar = try plan.cellar()
  if cellar.is_solved() { none } else { cellar }
}

// Whether the plan has a bay to fill, and these first moves of the solution leave them all filled.
spec fn wins_in(count: Int, solution: [Direction], plan: Plan) -> Bool {
  0 <= count <= solution.size
    and plan.cellar() is some(start)
    and not start.is_solved()
    and solves(solution[..count], start)
}

// This is none unless the solution fills the last bay before any move is refused.
pub fn moves_taken(solution: [Direction], plan: Plan) -> Int? {
  claim if result is some(count) { wins_in(count, solution, plan) }
  claim every count in 0..=solution.size {
    if wins_in(count, solution, plan) { result is some(fewest) and fewest <= count }
  }

  moves_to_win(solution, try trial_start(plan))
}

// The solution as it's counted and sent, with the maker's pushes and without the wandering.
pub fn shortened(solution: [Direction], plan: Plan) -> List<Direction>? {
  // The moves as they were made decide whether it works, and it never counts more than they do.
  claim (result is none) == (moves_taken(solution, plan) is none)
  claim if result is some(moves) {
    moves_taken(solution, plan) is some(made) and moves.size <= made
  }

  // It fills the last bay with its last move, and no sooner.
  claim if result is some(moves) {
    every count in 0..=moves.size { wins_in(count, moves, plan) == (count == moves.size) }
  }

  start = try trial_start(plan)
  made = solution[..try moves_to_win(solution, start)]
  legs = legs_of(made, start)
  if winning_within(made.size, with_shortest_walks(legs, start), start) is some(moves) {
    return moves
  }

  // Some of the walking was a wait for a trail to dry.
  winning_within(made.size, with_needed_waits(legs, start), start) else made
}

// The moves as far as their win, if that takes no more than `limit` of them.
fn winning_within(limit: Int, moves: [Direction], start: Cellar) -> List<Direction>? {
  count = try moves_to_win(moves, start)
  if count <= limit { moves[..count] } else { none }
}

// Whether a finished trial's moves take the place of the solution that a draft has.
pub fn is_worth_keeping(moves: [Direction], kept: [Direction], plan: Plan) -> Bool {
  claim if shortened(moves, plan) is some(tried) {
    result == not (shortened(kept, plan) is some(held) and held.size <= tried.size)
  }

  // No trial costs a draft its working solution, even if another tab has redrawn it meanwhile.
  claim if result and shortened(kept, plan) is some(before) {
    shortened(moves, plan) is some(after) and after.size < before.size
  }

  to_beat = shortened(kept, plan) else return true
  shortened(moves, plan) is some(tried) and tried.size < to_beat.size
}

// What a link would carry: the foreman's solution if he has one, and otherwise the maker's.
pub fn offer(report: Report, own: [Direction], plan: Plan) -> Proposal? {
  spec chosen = if report is :sound(found) { found.solution[..] } else { own }
  claim (result is none) == (moves_taken(chosen, plan) is none)
  claim if result is some(offered) {
    if report is :sound(_) {
      chosen.starts_with(offered.solution)
    } else {
      shortened(own, plan) == offered.solution
    }
  }

  // What's offered is this plan, with just what `issue` asks for, even if the report is stale.
  claim if result is some(offered) {
    offered.plan == plan and wins_in(offered.solution.size, offered.solution, plan)
  }

  :sound(found) = report else return Proposal { plan, solution: try shortened(own, plan) }
  Proposal { plan, solution: found.solution[..try moves_taken(found.solution, plan)] }
}

// A friend's cellar opens with the very moves that the workshop counted, so its par is that count.
pub proof fn par_is_the_count(own: [Direction], sent: Proposal) {
  require shortened(own, sent.plan) == sent.solution
  claim if sent.issued() returns issued {
    issued is some(puzzle) and puzzle.par() == sent.solution.size
  }

  prove wins_in(sent.solution.size, sent.solution, sent.plan)

  if sent.issued() is some(puzzle) {
    prove wins_in(puzzle.solution.size, sent.solution, sent.plan)
  }
}
