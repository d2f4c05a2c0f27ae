// The screen on which the maker tries a draft, which needs no solution.
import icons { Icon }
import router
import ../play/bench { Bench }
import ../play/session { session }
import ../play/victory { Receipt }
import ../rules/cellar { Cellar }
import ../rules/own_solution { trial_start }
import ./changes
import ./drawing_board
import ./inspection { standing }

// Which draft is tried isn't in the address, so a trial can't be sent to anyone.
var chosen_id: Int? = none

pub fn try_draft(id: Int) {
  @chosen_id = id
  router.push("/workshop/trial")
}

view TrialScreen() at "/workshop/trial" {
  // This is a var so that another tab's edits don't change a cellar that's being played.
  var tried = if @chosen_id is some(id) { drawing_board.saved.drafts.get(id) } else { none }
  live start = if @tried is some(draft) { trial_start(draft.drawing.parsed()) } else { none }

  task leave {
    if @start is none { router.replace("/workshop") }
  }

  if @tried is some(draft) and @start is some(start) {
    <Trial id={draft.id} name={draft.title()} start={start}/>
  }
}

view Trial(id: Int, name: Str, start: Cellar) {
  live game = session(start, [], on.solve: changes.finish_trial(id, value))
  live draft = drawing_board.saved.drafts.get(id)

  <Bench
    game={@game}
    place="A trial"
    name={name}
    tip="Fill every bay, and your moves can be this draft's solution."
  >
    view more_tools() {
      <button autofocus={@game.is_solved} on.click={router.return_to("/workshop")}>
        <Icon name={icons.hammer}/>"Back to the workshop"
      </button>
    }
    view result() {
      <Receipt
        remark={@draft.map(it => standing(it)) else "This draft was deleted in another tab."}
      />
    }
  </Bench>
}
