// What the foreman has to say of a plan that's drawn in the workshop.
import ./plan { Plan }
import ./puzzle { Proposal, is_solvable, solves }
import ./solver { search_limit, solve }
import ./supply { lacks_ice }

pub type Report = no_porter | no_bay | too_little_ice | impossible | too_open | sound(Proposal)

pub fn inspect(plan: Plan) -> Report {
  // A cellar that can be solved is never turned down as one that can't.
  claim if result is :too_little_ice | :impossible {
    plan.cellar() is some(cellar) and not is_solvable(cellar)
  }

  claim if result is :sound(proposal) {
    proposal.plan == plan and plan.cellar() is some(cellar) and solves(proposal.solution, cellar)
  }

  cellar = plan.cellar() else return :no_porter
  if cellar.sizes_wanted().is_empty() { return :no_bay }
  if lacks_ice(cellar) { return :too_little_ice }

  match solve(cellar, search_limit(cellar)) {
    :solvable(solution) => :sound(Proposal { plan, solution })
    :impossible => :impossible
    :undecided => :too_open
  }
}
