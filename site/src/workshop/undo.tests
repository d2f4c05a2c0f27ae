// The workshop's Undo and Redo, in one tab at a time.
import test_tabs { BrowserTab, open_tab }
import ../big_room { in_28 }
import ../reading { drawn }
import ./deeds { Deed, Snapshot, carry_out, snapshot }
import ./helpers {
  draw_big_room, entry, listed, marks, own_solution, put, sample, settings, three_drafts, try_with,
  wall,
}

with test_tabs

test "undo brings back what a resize cut off, and the draft outlasts a reload" {
  tab = open_tab("/workshop")
  put(tab, "Ice 9", 7, 4)
  tab.type("Width", "3")
  expect drawn(tab, "block") == ["2,2 4"]
  tab.click("Undo")
  tab.reload()
  expect drawn(tab, "block") == ["2,2 4", "5,2 2", "7,4 9"]
}

test "one Undo too many can be taken back" {
  tab = open_tab("/workshop")
  put(tab, "Shelf", 1, 1)
  tab.click("Undo")
  tab.click("Redo")
  tab.reload()
  expect drawn(tab, "shelf") == ["1,1 ≤2"]
}

test "Clear can be undone after a reload, and redone after another" {
  tab = open_tab("/workshop")
  tab.click("Clear")
  tab.reload()
  tab.click("Undo")
  expect marks(tab) == sample
  tab.reload()
  tab.click("Redo")
  expect marks(tab) == []
}

test "what a resize cut off can be brought back after a reload" {
  tab = open_tab("/workshop")
  put(tab, "Ice 9", 7, 4)
  tab.type("Width", "3")
  tab.reload()
  tab.click("Undo")
  expect tab.value("Width") == "7" and marks(tab) == sample + ["Column 7, row 4: Ice 9"]
  tab.click("Undo")
  expect marks(tab) == sample and tab.is_disabled("Undo")
}

test "a hundred changes can be undone and redone after a reload" {
  set_time_limit(2m)
  tab = open_tab("/workshop")
  for i in 0..100 { put(tab, "Ice {i / 28 + 5}", i % 7 + 1, i / 7 % 4 + 1) }
  last = marks(tab)
  tab.reload()
  for _ in 0..100 { tab.click("Undo") }
  expect marks(tab) == sample and tab.is_disabled("Undo")
  for _ in 0..100 { tab.click("Redo") }
  expect marks(tab) == last and last.size == 28 and tab.is_disabled("Redo")
}

test "Undo and Redo show the draft that they change, and switching is no step for either" {
  tab = three_drafts()
  tab.click(entry(2))
  tab.click("Undo")
  expect listed(tab) == ["Untitled", "[Untitled]"]
  tab.click(entry(1))
  tab.click("Undo")
  expect listed(tab) == ["Untitled", "[Untitled]"] and marks(tab) == []
  tab.click(entry(1))
  tab.click("Redo")
  expect marks(tab) == [wall]
  tab.click("Redo")
  expect listed(tab) == ["Untitled", "Untitled", "[Untitled]"]
}

test "deleted drafts come back in their places, with their solutions, after a reload" {
  set_time_limit(3m)
  tab = draw_big_room()
  try_with(tab, in_28)
  room = marks(tab)
  tab.click("New draft")
  tab.click(entry(2))
  tab.click("Delete draft")
  tab.reload()
  expect listed(tab) == ["[Untitled]", "Untitled"] and marks(tab) == sample
  tab.click("Undo")
  expect listed(tab) == ["Untitled", "[Untitled]", "Untitled"]
  expect own_solution(tab) == "Your solution takes 28 moves."

  for _ in 0..3 { tab.click("Delete draft") }
  expect listed(tab) == ["[Untitled]"] and marks(tab) == [] and settings(tab) == "7 by 4, 9"
  for _ in 0..3 { tab.click("Undo") }
  expect listed(tab) == ["Untitled", "[Untitled]", "Untitled"] and marks(tab) == room
  expect own_solution(tab) == "Your solution takes 28 moves."
  tab.click(entry(1))
  expect marks(tab) == sample
  tab.click(entry(3))
  expect marks(tab) == []
}

type Edit = Deed where it is :add_ice | :narrow | :resize | :dry | :clear | :undo | :redo
type Break = stay | reload | leave | reopen

// Each edit comes with its detail, and what happens before the presses that take it back and make
// it again.
type Edits = List<(Edit, u8, Break)> where it.size <= 12

fn take_a_break(edit tab: BrowserTab, kind: Break) {
  match kind {
    :stay => {}
    :reload => tab.reload()
    :leave => {
      tab.click("Cellars")
      tab.click("Workshop")
    }
    :reopen => {
      tab.close()
      tab = open_tab("/workshop")
    }
  }
}

// Undo brings back all but the history, which then has the step for Redo.
fn apart_from_history(tab: BrowserTab) -> Snapshot {
  Snapshot { ..snapshot(tab), saved_history: none }
}

test "whatever is done to a drawing, one more press brings it back, even after a break" (
  edits: Edits,
) {
  set_time_limit(2m)
  var tab = open_tab("/workshop")
  put(tab, "Ice 9", 7, 4)
  for (change, detail, kind) in edits {
    before = apart_from_history(tab)
    carry_out(change, detail, tab)
    after = apart_from_history(tab)
    if after == before { continue }
    (back, forth) = if change is :undo { ("Redo", "Undo") } else { ("Undo", "Redo") }
    take_a_break(edit tab, kind)
    tab.click(back)
    expect apart_from_history(tab) == before
    take_a_break(edit tab, kind)
    tab.click(forth)
    expect apart_from_history(tab) == after
  }
}
