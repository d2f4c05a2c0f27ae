// Keeps the workshop's Undo and Redo in the browser. They have a key of their own, so that the
// draft can be saved and read without them.
import json { Json }
import extra/undo
import ./drawing_board { Draft }

const storage_key = "workshop history"

// Where Undo and Redo lead from a draft, nearest first.
data Steps { from: Draft, earlier: List<Draft>, later: List<Draft> }
Steps is Json { is_saved = true }

fn steps_of(history: undo.History<Draft>, from: Draft) -> Steps {
  var steps = Steps { from, earlier: [], later: [] }
  var going_back = copy history, earlier = copy from
  while going_back.undo(edit earlier) { steps.earlier.push(earlier) }
  var going_on = copy history, later = copy from
  while going_on.redo(edit later) { steps.later.push(later) }
  steps
}

fn history_of(steps: Steps) -> undo.History<Draft> {
  var history = undo.History<Draft>.new(), draft = copy steps.from
  for earlier in reverse steps.earlier { history.record(earlier) }
  for later in steps.later { history.record(replace(edit draft, later)) }
  for _ in steps.later { history.undo(edit draft) }
  history
}

// This is none if the saved steps are for another draft, such as one that an older page has since
// changed, or if any of them can't be read.
pub fn load(draft: Draft) -> undo.History<Draft>? {
  steps = try json.try_decode<Steps>(try Storage.get(:local, storage_key))
  if steps.from != draft { return none }
  if (steps.earlier + steps.later).any(step => step.parsed() is none) { return none }
  history_of(steps)
}

// If there's no room for all of the steps, this keeps the nearest.
pub fn save(history: undo.History<Draft>, draft: Draft) {
  var steps = steps_of(history, draft)
  while not Storage.set(:local, storage_key, json.encode(steps)) {
    reach = max(steps.earlier.size, steps.later.size) / 2
    if reach == 0 { return }
    steps.earlier.truncate(min(steps.earlier.size, reach))
    steps.later.truncate(min(steps.later.size, reach))
  }
}

// This writes over the steps, since removing them would also work in a browser that refuses every
// write, and the draft that's left there still needs them.
pub fn give_up_room() { _ = Storage.set(:local, storage_key, "") }
