import test_tabs { BrowserTab, css, open_tab }
import ../reading { drawn, play }
import ./deeds { Deed, Snapshot, carry_out, snapshot }
import ./helpers { marks, put, sample, sample_plan, send_link, store_old_draft, verdict }

with test_tabs

test "a cellar is built from nothing, and a friend plays it from its link" {
  tab = open_tab("/workshop")
  tab.click("Clear")
  expect verdict(tab) == "Put the porter somewhere."
  put(tab, "Porter", 1, 1)
  expect verdict(tab) == "Mark at least one bay."
  put(tab, "Bay 2", 4, 1)
  put(tab, "Ice 3", 2, 1)
  put(tab, "Wall", 1, 2)
  expect verdict(tab).ends_with("it can't be done.") and not tab.is_visible("Copy link")
  put(tab, "Spill", 3, 1)
  tab.type("Trails last", "3")
  expect verdict(tab) == "The foreman solved it in 1 move."
  friend = send_link(tab)
  expect tab.is_visible("Copied")
  expect drawn(friend, "countdown") == ["3,1 3"] and drawn(friend, "bay") == ["4,1 2"]
  play(friend, "R")
  expect friend.is_visible("Right on par.")
}

test "the link is withdrawn as soon as the plan changes" {
  tab = open_tab("/workshop")
  expect verdict(tab).starts_with("The foreman solved it") and tab.is_visible("Play it")
  put(tab, "Wall", 3, 2)
  expect not tab.is_visible("Play it")
}

test "Enter and Space paint the square that has the focus" {
  tab = open_tab("/workshop")
  square = css("[aria-label^='Column 1, row 4:']")
  tab.click("Bay 4")
  tab.focus(square)
  tab.press("enter")
  expect tab.name_of(square) == "Column 1, row 4: Bay 4"
  expect verdict(tab) == "Each bay needs a block of its own, at least one size larger."
  expect tab.is_visible("Try it") and not tab.is_visible("Play it")
  tab.press("space")
  expect tab.name_of(square) == "Column 1, row 4: Stone"
  expect verdict(tab) == "The foreman solved it in 12 moves."
}

test "undo brings back what a resize cut off, and the draft outlasts a reload" {
  tab = open_tab("/workshop")
  put(tab, "Ice 9", 7, 4)
  tab.type("Width", "3")
  expect drawn(tab, "block") == ["2,2 4"]
  tab.click("Undo")
  tab.reload()
  expect drawn(tab, "block") == ["2,2 4", "5,2 2", "7,4 9"]
}

test "undo takes back what another tab has drawn first, and nothing else with it" {
  (first, second) = (open_tab("/workshop"), open_tab("/workshop"))
  put(first, "Shelf", 1, 1)
  expect first.is_enabled("Undo")
  put(second, "Shelf", 2, 1)
  expect drawn(first, "shelf") == ["1,1 ≤2", "2,1 ≤2"]
  first.click("Undo")
  expect drawn(first, "shelf") == ["1,1 ≤2"] and drawn(second, "shelf") == ["1,1 ≤2"]
}

// Another version of the page may have allowed a larger plan, or had other marks.
test "a saved draft whose plan can't be read is set aside, and not drawn over" {
  draft = each(`{"plan":"@2a........","drying_time":3}`, `{"plan":"@2a?","drying_time":3}`)
  (key, text, kept_under) = each(
    ("draft", "{draft}", "draft"),
    ("drafts", `{"all":[{"id":1,"drawing":` + draft + `}],"next_id":2}`, "drafts.unread"),
  )

  tab = open_tab("/workshop")
  tab.store(:local, key, text)
  put(tab, "Shelf", 1, 1)
  expect drawn(tab, "shelf") == ["1,1 ≤2"] and tab.stored(:local, kept_under) == text
}

test "one Undo too many can be taken back" {
  tab = open_tab("/workshop")
  put(tab, "Shelf", 1, 1)
  tab.click("Undo")
  tab.click("Redo")
  tab.reload()
  expect drawn(tab, "shelf") == ["1,1 ≤2"]
}

test "Clear can be undone after a reload, and redone after another" {
  tab = open_tab("/workshop")
  tab.click("Clear")
  tab.reload()
  tab.click("Undo")
  expect marks(tab) == sample
  tab.reload()
  tab.click("Redo")
  expect marks(tab) == []
}

test "what a resize cut off can be brought back after a reload" {
  tab = open_tab("/workshop")
  put(tab, "Ice 9", 7, 4)
  tab.type("Width", "3")
  tab.reload()
  tab.click("Undo")
  expect tab.value("Width") == "7" and marks(tab) == sample + ["Column 7, row 4: Ice 9"]
  tab.click("Undo")
  expect marks(tab) == sample and tab.is_disabled("Undo")
}

test "a hundred changes can be undone and redone after a reload" {
  set_time_limit(2m)
  tab = open_tab("/workshop")
  for i in 0..100 { put(tab, "Ice {i / 28 + 5}", i % 7 + 1, i / 7 % 4 + 1) }
  last = marks(tab)
  tab.reload()
  for _ in 0..100 { tab.click("Undo") }
  expect marks(tab) == sample and tab.is_disabled("Undo")
  for _ in 0..100 { tab.click("Redo") }
  expect marks(tab) == last and last.size == 28 and tab.is_disabled("Redo")
}

test "the only draft of an older page opens with its Undo and Redo" {
  tab = open_tab("/cellars")
  store_old_draft(tab, "3..", earlier: ["2..", "1.."], later: ["4..", "5.."])
  tab.visit("/workshop")
  var seen = drawn(tab, "block")
  for button in ["Undo", "Undo", "Redo", "Redo", "Redo", "Redo"] {
    tab.click(button)
    tab.reload()
    seen += drawn(tab, "block")
  }

  expect seen == [3, 2, 1, 2, 3, 4, 5].map(size => "1,1 {size}") and tab.is_disabled("Redo")
}

test "until there's a list, an older page's change in another tab shows, and drops Undo" {
  tab = open_tab("/cellars")
  store_old_draft(tab, "2..", earlier: ["1.."])
  tab.visit("/workshop")
  expect tab.is_enabled("Undo")
  store_old_draft(tab, "3..", earlier: ["2..", "1.."])
  expect drawn(tab, "block") == ["1,1 3"] and tab.is_disabled("Undo")
}

test "a copy or a trial's solution is one more step of the Undo that an older page left" {
  tab = open_tab("/cellars")
  store_old_draft(tab, "@2a", earlier: ["@3a"])
  if each(false, true) {
    tab.visit("/cellars/1")
    tab.click("Edit a copy")
  } else {
    tab.visit("/workshop")
    tab.click("Try it")
    play(tab, "R")
    tab.click("Back to the workshop")
  }

  for _ in 0..2 { tab.click("Undo") }
  expect drawn(tab, "block") == ["2,1 3"] and tab.is_disabled("Undo")
}

test "a draft from before Undo was saved opens as it was, with nothing to undo" {
  tab = open_tab("/workshop")

  // An older page may also have changed a draft that did have a history.
  if each(false, true) { store_old_draft(tab, "... ... ...", earlier: [sample_plan]) }
  tab.store(:local, "draft", `{"plan":"@2a ... ...","drying_time":3}`)
  tab.reload()
  expect marks(tab)
    == ["Column 1, row 1: Porter", "Column 2, row 1: Ice 2", "Column 3, row 1: Bay 1"]
  expect tab.value("Trails last") == "3" and tab.is_disabled("Undo") and tab.is_disabled("Redo")
}

test "a history that can't be read leaves the draft as it was, with nothing to undo" {
  (part, damage) = each(("\{", ""), (".4..2@b", ".4..2@?"))
  tab = open_tab("/workshop")
  tab.click("Clear")
  history = tab.stored(:local, "workshop history") else panic("no history was saved")
  tab.store(:local, "workshop history", history.replace(part, damage))
  tab.reload()
  expect marks(tab) == [] and tab.is_disabled("Undo")
}

test "a tab that opens the workshop later can undo what was done in one that has closed" {
  (waiting, closing) = (open_tab(each("/cellars", "/workshop")), open_tab("/workshop"))
  waiting.click("Cellars")
  closing.click("Clear")
  closing.close()
  waiting.click("Workshop")
  waiting.click("Undo")
  expect marks(waiting) == sample
}

// Fills the browser's storage, apart from this many characters. It can't see Stet's own keys.
fn leave_room(tab: BrowserTab, room: Int) {
  tab.store(:local, "filler", "")
  used = tab.stored_keys(:local).sum(key => key.size + (tab.stored(:local, key) else "").size)
  tab.store(:local, "filler", "x".repeat(5 * 1024 * 1024 - used - room))
}

const unsaved_notice = "Your changes couldn't be saved on this device."

test "a draft is saved even if there's no room for its history" {
  tab = open_tab("/workshop")

  // The list and Stet's own note about it take over 200 of these, and a history would take as many.
  leave_room(tab, 300)
  tab.click("Clear")
  expect not tab.is_visible(unsaved_notice)

  // Undo still works until the page is left.
  tab.click("Cellars")
  tab.click("Workshop")
  expect tab.is_enabled("Undo")
  tab.reload()
  expect marks(tab) == [] and tab.is_disabled("Undo")
}

test "a draft that grows takes the room that it needs from the oldest of its history" {
  tab = open_tab("/workshop")
  for column in 1..=7 { put(tab, "Shelf", column, 4) }

  // Stet's own note about the slot takes over 100 of these, and six more rows need 48.
  leave_room(tab, 128)
  tab.type("Height", "10")
  expect not tab.is_visible(unsaved_notice)
  tab.reload()
  expect tab.value("Height") == "10"
  for _ in 0..4 { tab.click("Undo") }
  expect marks(tab).size == sample.size + 4 and tab.is_disabled("Undo")
}

test "if nothing can be saved, the page says so, and the saved draft keeps its history" {
  tab = open_tab("/workshop")
  tab.click("Clear")
  tab.set_storage_full(true)
  put(tab, "Shelf", 1, 1)
  expect tab.is_visible(unsaved_notice)
  tab.reload()
  tab.click("Undo")
  expect marks(tab) == sample
}

test "a tab keeps its Undo if another writes over the saved one, and changes no draft" {
  tab = open_tab("/workshop")
  tab.click("Clear")

  // A tab that's short of room does so, and so does the page from before there was a list.
  if each(false, true) {
    tab.store(:local, "workshop history", "")
  } else {
    store_old_draft(tab, "2..", earlier: ["1.."])
  }

  tab.click("Undo")
  expect marks(tab) == sample
}

test "changes that can't be saved add up, and are saved once there's room" {
  tab = open_tab("/workshop")
  if each(false, true) { tab.click("Clear") }
  tab.set_storage_full(true)
  for column in 1..=3 { put(tab, "Shelf", column, 1) }
  tab.click("Undo")
  expect drawn(tab, "shelf") == ["1,1 ≤2", "2,1 ≤2"]
  tab.set_storage_full(false)
  put(tab, "Shelf", 4, 1)
  tab.reload()
  expect drawn(tab, "shelf") == ["1,1 ≤2", "2,1 ≤2", "4,1 ≤2"]
}

type Edit = Deed where it is :add_ice | :narrow | :resize | :dry | :clear | :undo | :redo
type Break = stay | reload | leave | reopen

// Each edit comes with its detail, and what happens before the presses that take it back and make
// it again.
type Edits = List<(Edit, u8, Break)> where it.size <= 12

fn take_a_break(edit tab: BrowserTab, kind: Break) {
  match kind {
    :stay => {}
    :reload => tab.reload()
    :leave => {
      tab.click("Cellars")
      tab.click("Workshop")
    }
    :reopen => {
      tab.close()
      tab = open_tab("/workshop")
    }
  }
}

// Undo brings back all but the history, which then has the step for Redo.
fn apart_from_history(tab: BrowserTab) -> Snapshot {
  Snapshot { ..snapshot(tab), saved_history: none }
}

test "whatever is done to a drawing, one more press brings it back, even after a break" (
  edits: Edits,
) {
  set_time_limit(2m)
  var tab = open_tab("/workshop")
  put(tab, "Ice 9", 7, 4)
  for (change, detail, kind) in edits {
    before = apart_from_history(tab)
    carry_out(change, detail, tab)
    after = apart_from_history(tab)
    if after == before { continue }
    (back, forth) = if change is :undo { ("Redo", "Undo") } else { ("Undo", "Redo") }
    take_a_break(edit tab, kind)
    tab.click(back)
    expect apart_from_history(tab) == before
    take_a_break(edit tab, kind)
    tab.click(forth)
    expect apart_from_history(tab) == after
  }
}
