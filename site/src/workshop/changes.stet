// What the maker can do to the drafts. Each change picks a step, from the newest drafts that any
// tab has saved. One that's made on another screen than the workshop has to `arrive` there first.
import ../rules/drafts { Change, Draft, Drafts, Drawing, Step, empty_room }
import ../rules/grid { Direction, spell }
import ../rules/names { tidy_name }
import ../rules/own_solution { is_worth_keeping }
import ../rules/painting { Edit, edited }
import ../rules/plan { Plan }
import ../rules/puzzle { Puzzle }
import ./drawing_board { arrive }

pub fn redraw(id: Int, change: Edit) {
  drawing_board.saved.take_step(drafts => step_for(id, drafts, draft => {
    :redraw(Drawing.of(try edited(draft.drawing.parsed(), change)))
  }))
}

// Each key is saved, but in place of the one before, so that a whole rename is one step.
pub fn type_name(id: Int, typed: Str) {
  drawing_board.saved.revise_step(drafts => step_for(id, drafts, _ => :rename(tidy_name(typed))))
}

pub fn finish_name() { drawing_board.saved.end_revision() }

pub fn start_new() {
  drawing_board.saved.take_step(drafts => drafts.adding(empty_room))
}

pub fn delete(id: Int) {
  drawing_board.saved.take_step(drafts => drafts.deleting(try drafts.position(id)))
}

pub fn start_copy(puzzle: Puzzle, name: Str) {
  arrive()
  drawing = Drawing.of(Plan.of(puzzle.start))
  drawing_board.saved.take_step(drafts => {
    drafts.adding(drawing, solution: spell(puzzle.solution), name: tidy_name(name))
  })
}

pub fn finish_trial(id: Int, moves: [Direction]) {
  arrive()
  drawing_board.saved.take_step(drafts => step_for(id, drafts, draft => {
    if not is_worth_keeping(moves, draft.moves(), draft.drawing.parsed()) { return none }
    :solve(spell(moves))
  }))
}

// This is none if another tab has deleted the draft, or `choose` has no change for it.
fn step_for(id: Int, drafts: Drafts, choose: fn(Draft) -> Change?) -> Step? {
  at = try drafts.position(id)
  Step { at, change: try choose(drafts.all[at]) }
}
