// The screen on which the maker tries a draft, which needs no solution.
import icons { Icon }
import router
import ../play/bench { Bench }
import ../play/session { session }
import ../play/victory { Receipt }
import ../rules/cellar { Cellar }
import ../rules/drafting { trial_start }
import ./drawing_board

// Which draft is tried isn't in the address, so a trial can't be sent to anyone.
var chosen_id: Int? = none

pub fn try_draft(id: Int) {
  @chosen_id = id
  router.push("/workshop/trial")
}

view TrialScreen() at "/workshop/trial" {
  // This is a var so that another tab's edits don't change a cellar that's being played.
  var tried = drawing_board.drafts.all.first_where(draft => draft.id == @chosen_id)
  live start = if @tried is some(draft) { trial_start(draft.drawing.parsed()) } else { none }

  task leave {
    if @start is none { router.replace("/workshop") }
  }

  if @start is some(start) { <Trial start={start}/> }
}

view Trial(start: Cellar) {
  live game = session(start, [])

  <Bench
    game={@game}
    place="A trial"
    name="Your cellar"
    tip="Fill every bay, and your moves can be this draft's solution."
  >
    view more_tools() {
      <button autofocus={@game.is_solved} on.click={router.return_to("/workshop")}>
        <Icon name={icons.hammer}/>"Back to the workshop"
      </button>
    }
    view result() { <Receipt/> }
  </Bench>
}
