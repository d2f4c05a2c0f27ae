// The plan that's being drawn in the workshop, which the browser keeps.
import json { Json }
import storage
import extra/undo
import ../rules/drafting
import ../rules/grid { Square }
import ../rules/plan { Mark, Plan }
import ../rules/water { DryingTime }

data Draft { plan: Text = "....#.. .4..2@b ....#.. .......", drying_time: DryingTime = 9 }
Draft is Json

fn Draft.parsed(self) -> Plan? { Plan.parse(@plan, @drying_time) }

// The slot keeps a copy of any text that this refuses, before it saves over it.
fn read_draft(text: Str) -> Draft? {
  draft = try json.try_decode<Draft>(text)
  if draft.parsed() is none { none } else { draft }
}

var history = undo.History<Plan>.new()

live saved =
  storage.slot("draft", Draft {}, from_text: read_draft, on.outside_change: @history.clear())

pub live plan = @saved.value.parsed() else panic("the workshop saved a plan that it can't read")
pub live can_undo = @history.can_undo()
pub live can_redo = @history.can_redo()

pub type Change =
  | paint(Square, Mark)
  | resize(width: Size, height: Size)
  | dry_in(DryingTime)
  | clear

pub fn make(change: Change) {
  var next = copy @plan
  match change {
    :paint(square, mark) => drafting.paint(edit next, square, mark)
    :resize(width, height) => drafting.resize(edit next, width, height)
    :dry_in(moves) => next.drying_time = moves
    :clear => for edit row in next.rows { row.fill(:stone) }
  }

  if next == @plan { return }
  @history.record(@plan)
  save(next)
}

pub fn take_back() {
  var earlier = copy @plan
  if @history.undo(edit earlier) { save(earlier) }
}

pub fn redo() {
  var later = copy @plan
  if @history.redo(edit later) { save(later) }
}

fn save(latest: Plan) {
  @saved.set(Draft { plan: latest.text(), drying_time: latest.drying_time })
}
