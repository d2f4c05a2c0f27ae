// The changes that the workshop makes to a plan, and its report on the result.
import ./cellar { Cellar }
import ./grid { Square }
import ./plan { Mark, Plan }
import ./puzzle { Proposal, is_solvable, solves }
import ./solver { search_limit, solve }
import ./supply { lacks_ice }

// Painting a mark over itself rubs it out, and painting the porter moves him.
pub fn paint(edit plan: Plan, square: Square, mark: Mark) {
  is_rubbing_out = plan.mark(square) == mark
  if mark == :porter {
    for earlier in plan.squares_marked(:porter) { plan.rows[earlier.y][earlier.x] = :stone }
  }

  plan.rows[square.y][square.x] = if is_rubbing_out { :stone } else { mark }
}

// Cuts the plan off, or extends it with stone, on the right and at the bottom.
pub fn resize(edit plan: Plan, width: Size, height: Size) {
  plan.rows = List.filled_by(
    height,
    y => List.filled_by(width, x => plan.rows.get(y)?.get(x) else Mark.stone),
  )
}

// Any plan with a porter and a bay can be tried. One with no bay would start solved.
pub fn trial_start(plan: Plan) -> Cellar? {
  cellar = try plan.cellar()
  if cellar.is_solved() { none } else { cellar }
}

pub type Report = no_porter | no_bay | too_little_ice | impossible | too_open | sound(Proposal)

pub fn inspect(plan: Plan) -> Report {
  // A cellar that can be solved is never turned down as one that can't.
  claim if result is :too_little_ice | :impossible {
    plan.cellar() is some(cellar) and not is_solvable(cellar)
  }

  claim if result is :sound(proposal) {
    proposal.plan == plan and plan.cellar() is some(cellar) and solves(proposal.solution, cellar)
  }

  cellar = plan.cellar() else return :no_porter
  if cellar.sizes_wanted().is_empty() { return :no_bay }
  if lacks_ice(cellar) { return :too_little_ice }

  match solve(cellar, search_limit(cellar)) {
    :solvable(solution) => :sound(Proposal { plan, solution })
    :impossible => :impossible
    :undecided => :too_open
  }
}
