// Writes the workshop's Undo and Redo to the browser, and reads them back. They have a key of their
// own, so that the drafts can be saved and read without them.
import json { Json }
import ../rules/drafts { Drafts }
import ../rules/history { History }
import ./only_draft

pub const storage_key = "workshop history"

pub fn text() -> Text? { Storage.get(:local, storage_key) }

// This is none if the steps are for other drafts, such as one that an older page has since changed,
// or if any of them can't be read.
pub fn read(saved: Str, drafts: Drafts) -> History? {
  history = try (json.try_decode<History>(saved) else only_draft.read_history(saved))
  if history.drafts == drafts and history.is_sound() { history } else { none }
}

// If there's no room for all of the steps, this keeps the nearest. Returns the text that it wrote,
// or none if nothing would fit.
pub fn save(history: History) -> Text? {
  var kept = copy history
  loop {
    encoded = json.encode(kept)
    if Storage.set(:local, storage_key, encoded) { return encoded }
    reach = max(kept.earlier.size, kept.later.size) / 2
    if reach == 0 { return none }
    kept.shorten(reach)
  }
}

// This writes over the steps, since removing them would also work in a browser that refuses every
// write, and the drafts that are left there still need them.
pub fn give_up_room() { _ = Storage.set(:local, storage_key, "") }
