// The plan that's being drawn in the workshop, which the browser keeps.
import json { Json }
import storage
import extra/undo
import ../rules/drafting
import ../rules/grid { Square }
import ../rules/plan { Mark, Plan }
import ../rules/water { DryingTime }
import ./saved_history

pub data Draft { plan: Text = "....#.. .4..2@b ....#.. .......", drying_time: DryingTime = 9 }
pub Draft is Json

pub fn Draft.parsed(self) -> Plan? { Plan.parse(@plan, @drying_time) }

// The slot keeps a copy of any text that this refuses, before it saves over it.
fn read_draft(text: Str) -> Draft? {
  draft = try json.try_decode<Draft>(text)
  if draft.parsed() is none { none } else { draft }
}

var history = undo.History<Draft>.new()

live saved =
  storage.slot("draft", Draft {}, from_text: read_draft, on.outside_change: @history.clear())

pub live plan = @saved.value.parsed() else panic("the workshop saved a plan that it can't read")
pub live can_undo = @history.can_undo()
pub live can_redo = @history.can_redo()

pub type Change =
  | paint(Square, Mark)
  | resize(width: Size, height: Size)
  | dry_in(DryingTime)
  | clear

pub fn make(change: Change) {
  var next = copy @plan
  match change {
    :paint(square, mark) => drafting.paint(edit next, square, mark)
    :resize(width, height) => drafting.resize(edit next, width, height)
    :dry_in(moves) => next.drying_time = moves
    :clear => for edit row in next.rows { row.fill(:stone) }
  }

  if next == @plan { return }
  @history.record(@saved.value)
  save(Draft { plan: next.text(), drying_time: next.drying_time })
}

pub fn take_back() {
  var earlier = copy @saved.value
  if @history.undo(edit earlier) { save(earlier) }
}

pub fn redo() {
  var later = copy @saved.value
  if @history.redo(edit later) { save(later) }
}

// If this tab has a history already, it may reach farther than the browser had room for.
pub fn resume_history() {
  if @can_undo or @can_redo { return }
  if saved_history.load(@saved.value) is some(history) { @history = history }
}

// If the browser is short of room, the draft comes before its history.
fn save(latest: Draft) {
  @saved.set(latest)
  if @saved.has_failed {
    saved_history.give_up_room()
    @saved.set(latest)
  }

  if not @saved.has_failed { saved_history.save(@history, latest) }
}
