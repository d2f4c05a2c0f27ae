// What the workshop does if its saved data is damaged, or the browser is short of room.
import test_tabs { BrowserTab, open_tab }
import ../reading { drawn }
import ./helpers { listed, marks, put, sample, store_old_draft }

with test_tabs

// Another version of the page may have allowed a larger plan, or had other marks.
test "a saved draft whose plan can't be read is set aside, and not drawn over" {
  draft = each(`{"plan":"@2a........","drying_time":3}`, `{"plan":"@2a?","drying_time":3}`)
  (key, text, kept_under) = each(
    ("draft", "{draft}", "draft"),
    ("drafts", `{"all":[{"id":1,"drawing":` + draft + `}],"next_id":2}`, "drafts.unread"),
  )

  tab = open_tab("/workshop")
  tab.store(:local, key, text)
  put(tab, "Shelf", 1, 1)
  expect drawn(tab, "shelf") == ["1,1 ≤2"] and tab.stored(:local, kept_under) == text
}

test "a history that can't be read leaves the draft as it was, with nothing to undo" {
  (part, damage) = each(("\{", ""), (".4..2@b", ".4..2@?"))
  tab = open_tab("/workshop")
  tab.click("Clear")
  history = tab.stored(:local, "workshop history") else panic("no history was saved")
  tab.store(:local, "workshop history", history.replace(part, damage))
  tab.reload()
  expect marks(tab) == [] and tab.is_disabled("Undo")
}

// Fills the browser's storage, apart from this many characters. It can't see Stet's own keys.
fn leave_room(tab: BrowserTab, room: Int) {
  tab.store(:local, "filler", "")
  used = tab.stored_keys(:local).sum(key => key.size + (tab.stored(:local, key) else "").size)
  tab.store(:local, "filler", "x".repeat(5 * 1024 * 1024 - used - room))
}

const unsaved_notice = "Your changes couldn't be saved on this device."

test "a draft is saved even if there's no room for its history" {
  tab = open_tab("/workshop")

  // The list and Stet's own note about it take over 200 of these, and a history would take as many.
  leave_room(tab, 300)
  tab.click("Clear")
  expect not tab.is_visible(unsaved_notice)

  // Undo still works until the page is left.
  tab.click("Cellars")
  tab.click("Workshop")
  expect tab.is_enabled("Undo")
  tab.reload()
  expect marks(tab) == [] and tab.is_disabled("Undo")
}

test "a draft that grows takes the room that it needs from the oldest of its history" {
  tab = open_tab("/workshop")
  for column in 1..=7 { put(tab, "Shelf", column, 4) }

  // Stet's own note about the slot takes over 100 of these, and six more rows need 48.
  leave_room(tab, 128)
  tab.type("Height", "10")
  expect not tab.is_visible(unsaved_notice)
  tab.reload()
  expect tab.value("Height") == "10"
  for _ in 0..4 { tab.click("Undo") }
  expect marks(tab).size == sample.size + 4 and tab.is_disabled("Undo")
}

test "if nothing can be saved, the page says so, and the saved draft keeps its history" {
  tab = open_tab("/workshop")
  tab.click("Clear")
  tab.set_storage_full(true)
  put(tab, "Shelf", 1, 1)
  expect tab.is_visible(unsaved_notice)
  tab.reload()
  tab.click("Undo")
  expect marks(tab) == sample
}

test "a tab keeps its Undo if another writes over the saved one, and changes no draft" {
  tab = open_tab("/workshop")
  tab.click("Clear")

  // A tab that's short of room does so, and so does the page from before there was a list.
  if each(false, true) {
    tab.store(:local, "workshop history", "")
  } else {
    store_old_draft(tab, "2..", earlier: ["1.."])
  }

  tab.click("Undo")
  expect marks(tab) == sample
}

test "changes that can't be saved add up, and are saved once there's room" {
  tab = open_tab("/workshop")
  if each(false, true) { tab.click("Clear") }
  tab.set_storage_full(true)
  for column in 1..=3 { put(tab, "Shelf", column, 1) }
  tab.click("Undo")
  expect drawn(tab, "shelf") == ["1,1 ≤2", "2,1 ≤2"]
  tab.set_storage_full(false)
  put(tab, "Shelf", 4, 1)
  tab.reload()
  expect drawn(tab, "shelf") == ["1,1 ≤2", "2,1 ≤2", "4,1 ≤2"]
}

test "a copy that can't be saved still opens, and the page says so" {
  tab = open_tab("/cellars/14")
  tab.set_storage_full(true)
  tab.click("Edit a copy")
  expect listed(tab) == ["Untitled", "[Double order]"]
  expect tab.is_visible(unsaved_notice)
}
