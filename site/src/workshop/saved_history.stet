// Keeps the workshop's Undo and Redo in the browser. They have a key of their own, so that the
// drafts can be saved and read without them.
import json { Json }
import ../rules/drafts { Drafts }
import ../rules/history { History }
import ./only_draft

const storage_key = "workshop history"

// This is none if the saved steps are for other drafts, such as one that an older page has since
// changed, or if any of them can't be read.
pub fn load(drafts: Drafts) -> History? {
  text = try Storage.get(:local, storage_key)
  history = try (json.try_decode<History>(text) else only_draft.read_history(text))
  if history.drafts == drafts and history.is_sound() { history } else { none }
}

// If there's no room for all of the steps, this keeps the nearest.
pub fn save(history: History) {
  var kept = copy history
  while not Storage.set(:local, storage_key, json.encode(kept)) {
    reach = max(kept.earlier.size, kept.later.size) / 2
    if reach == 0 { return }
    kept.shorten(reach)
  }
}

// This writes over the steps, since removing them would also work in a browser that refuses every
// write, and the drafts that are left there still need them.
pub fn give_up_room() { _ = Storage.set(:local, storage_key, "") }
