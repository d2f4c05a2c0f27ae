// The screen for a cellar that comes in a link. The link carries a solution too, and the cellar
// isn't opened unless that replays.
import router
import ./play/play { Play }
import ./rules/grid { parse_moves, spell }
import ./rules/names { tidy_name }
import ./rules/plan { Plan }
import ./rules/puzzle { Proposal }
import ./rules/water { DryingTime }
import ./shell { Heading, Shell }

// A host refuses an address that's too long. So a longer solution than this goes after a "#", which
// the browser doesn't send.
const max_moves_in_query = 1000

pub fn link_to(proposal: Proposal, name: Str = "") -> Href {
  (plan, drying) = (proposal.plan.text(), proposal.plan.drying_time)
  solution = spell(proposal.solution)
  if solution.size > max_moves_in_query {
    return "/shared?plan={plan}&drying={drying}&name={name}#{solution}"
  }

  if name.is_empty() {
    return "/shared?plan={plan}&drying={drying}&solution={solution}"
  }

  // The name isn't last, since an app that shows a link may leave off a last "?" or ".".
  "/shared?plan={plan}&drying={drying}&name={name}&solution={solution}"
}

fn read_link(plan: Str, drying: Int, solution: Str) -> Proposal? {
  Proposal {
    plan: try Plan.parse(plan, try DryingTime.of(drying)),
    solution: try parse_moves(solution),
  }
}

view Shared(plan: Text = "", drying: Int = 0, solution: Text = "", name: Text = "") at "/shared" {
  live letters = if solution.is_empty() { router.fragment() } else { solution }

  if read_link(plan, drying, @letters)?.issued() is some(puzzle) {
    <Play
      key="{plan} {drying} {@letters}"
      puzzle={puzzle}
      place="From the workshop"
      name={tidy_name(name)}
      tip="Its solution has been replayed, so it can be done."
      saved_as="{plan} {drying}"
      solved_by="maker"
    >
      <a class="button primary" href="/cellars" autofocus>"More cellars"</a>
    </Play>
  } else {
    <Shell name="Damaged link">
      <main>
        <Heading above="Locked" name="This cellar can't be issued"/>
        <p>
          "Its link doesn't hold a cellar with a working solution. Part of it may have been cut off."
        </p>
      </main>
    </Shell>
  }
}
