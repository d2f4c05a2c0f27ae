// Keeps the workshop's Undo and Redo in the browser, where all tabs share them. They have a key of
// their own, so that the drafts can be saved and read without them.
import json { Json }
import ../rules/drafts { Drafts }
import ../rules/history { History }
import ./only_draft

pub const storage_key = "workshop history"

// The text that this tab last read or wrote there.
var known: Text? = none

pub fn has_changed_elsewhere() -> Bool { Storage.get(:local, storage_key) != @known }

// This is none if the saved steps are for other drafts, such as one that an older page has since
// changed, or if any of them can't be read.
pub fn load(drafts: Drafts) -> History? {
  @known = Storage.get(:local, storage_key)
  text = try @known
  history = try (json.try_decode<History>(text) else only_draft.read_history(text))
  if history.drafts == drafts and history.is_sound() { history } else { none }
}

// If there's no room for all of the steps, this keeps the nearest.
pub fn save(history: History) {
  var kept = copy history
  while not write(json.encode(kept)) {
    reach = max(kept.earlier.size, kept.later.size) / 2
    if reach == 0 { return }
    kept.shorten(reach)
  }
}

// This writes over the steps, since removing them would also work in a browser that refuses every
// write, and the drafts that are left there still need them.
pub fn give_up_room() { _ = write("") }

fn write(text: Str) -> Bool {
  is_written = Storage.set(:local, storage_key, text)
  if is_written { @known = text }
  is_written
}
