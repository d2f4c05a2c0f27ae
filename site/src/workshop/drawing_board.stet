// What the maker can do to the workshop's drafts, and the one of them that's open in this tab.
import ../rules/drafts { Change, Draft, Drafts, Drawing, Step, empty_room }
import ../rules/grid { Direction, spell }
import ../rules/names { tidy_name }
import ../rules/own_solution { is_worth_keeping }
import ../rules/painting { Edit, edited }
import ../rules/plan { Plan }
import ../rules/puzzle { Puzzle }
import ./saved_drafts { saved_drafts }

const open_key = "open draft"

pub live saved = saved_drafts(on.step: show_changed(value))

// This is none until this tab has been to the workshop.
var open_id: Int? = none

pub live open =
  @saved.drafts.all.first_where(draft => draft.id == @open_id) else @saved.drafts.all[0]

pub fn make(change: Edit) {
  id = @open.id
  @saved.take_step(drafts => step_for(id, drafts, draft => {
    next = try edited(draft.drawing.parsed(), change)
    some(Change.redraw(Drawing.of(next)))
  }))
}

// Each key is saved, but in place of the one before, so that a whole rename is one step.
pub fn type_name(typed: Str) {
  id = @open.id
  @saved.revise_step(drafts => step_for(id, drafts, _ => some(Change.rename(tidy_name(typed)))))
}

pub fn finish_trial(id: Int, moves: [Direction]) {
  arrive()
  @saved.take_step(drafts => step_for(id, drafts, draft => {
    if not is_worth_keeping(moves, draft.moves(), draft.drawing.parsed()) { return none }
    some(Change.solve(spell(moves)))
  }))
}

pub fn start_new() { @saved.take_step(drafts => drafts.adding(empty_room)) }

pub fn start_copy(puzzle: Puzzle, name: Str) {
  arrive()
  drawing = Drawing.of(Plan.of(puzzle.start))
  @saved.take_step(
    drafts => drafts.adding(drawing, solution: spell(puzzle.solution), name: tidy_name(name))
  )
}

pub fn delete() {
  id = @open.id
  @saved.take_step(drafts => drafts.position(id).map(at => drafts.deleting(at)))
}

// This is none if another tab has deleted the draft.
fn step_for(id: Int, drafts: Drafts, choose: fn(Draft) -> Change?) -> Step? {
  at = try drafts.position(id)
  Step { at, change: try choose(drafts.all[at]) }
}

pub fn show(id: Int) {
  @saved.end_revision()
  @open_id = id
  _ = Storage.set(:local, open_key, "{id}")
}

// Shows the draft that a step has changed, if that's still there.
fn show_changed(step: Step) {
  show(if step.change is :remove { @open.id } else { @saved.drafts.all[step.at].id })
}

// Takes up where the workshop was left, in this tab if it has been there, and otherwise in any.
pub fn arrive() {
  @saved.catch_up(is_arriving: true)
  if @open_id is none { @open_id = Storage.get(:local, open_key)?.to_int() }
  show(@open.id)
}

// If another tab has deleted this one's draft, this one stays on the draft that it shows instead,
// even once the deletion is undone.
pub fn stay_on_open_draft() {
  if @open_id is not none { @open_id = @open.id }
}
