// Taking over what the page saved when the workshop had only one draft.
import test_tabs { open_tab }
import ../reading { drawn, play }
import ./helpers { entry, listed, marks, put, sample, sample_plan, store_old_draft, wall }

with test_tabs

test "the only draft of an older page opens with its Undo and Redo" {
  tab = open_tab("/cellars")
  store_old_draft(tab, "3..", earlier: ["2..", "1.."], later: ["4..", "5.."])
  tab.visit("/workshop")
  var seen = drawn(tab, "block")
  for button in ["Undo", "Undo", "Redo", "Redo", "Redo", "Redo"] {
    tab.click(button)
    tab.reload()
    seen += drawn(tab, "block")
  }

  expect seen == [3, 2, 1, 2, 3, 4, 5].map(size => "1,1 {size}") and tab.is_disabled("Redo")
}

test "until there's a list, an older page's change in another tab shows, and drops Undo" {
  tab = open_tab("/cellars")
  store_old_draft(tab, "2..", earlier: ["1.."])
  tab.visit("/workshop")
  expect tab.is_enabled("Undo")
  store_old_draft(tab, "3..", earlier: ["2..", "1.."])
  expect drawn(tab, "block") == ["1,1 3"] and tab.is_disabled("Undo")
}

test "a copy or a trial's solution is one more step of the Undo that an older page left" {
  tab = open_tab("/cellars")
  store_old_draft(tab, "@2a", earlier: ["@3a"])
  if each(false, true) {
    tab.visit("/cellars/1")
    tab.click("Edit a copy")
  } else {
    tab.visit("/workshop")
    tab.click("Try it")
    play(tab, "R")
    tab.click("Back to the workshop")
  }

  for _ in 0..2 { tab.click("Undo") }
  expect drawn(tab, "block") == ["2,1 3"] and tab.is_disabled("Undo")
}

test "a draft from before Undo was saved opens as it was, with nothing to undo" {
  tab = open_tab("/workshop")

  // An older page may also have changed a draft that did have a history.
  if each(false, true) { store_old_draft(tab, "... ... ...", earlier: [sample_plan]) }
  tab.store(:local, "draft", `{"plan":"@2a ... ...","drying_time":3}`)
  tab.reload()
  expect marks(tab)
    == ["Column 1, row 1: Porter", "Column 2, row 1: Ice 2", "Column 3, row 1: Bay 1"]
  expect tab.value("Trails last") == "3" and tab.is_disabled("Undo") and tab.is_disabled("Redo")
}

test "a draft that was cleared before there was a list is the first, and two tabs add to that" {
  first = open_tab("/cellars")
  store_old_draft(first, "....... ....... ....... .......", earlier: [sample_plan])
  first.visit("/workshop")
  expect listed(first) == ["[Untitled]"] and marks(first) == []
  first.click("Undo")
  expect marks(first) == sample

  second = open_tab("/workshop")
  second.click("New draft")
  put(second, "Wall", 1, 1)
  put(first, "Shelf", 2, 4)
  for tab in [first, second] {
    tab.reload()
    tab.click(entry(2))
    expect listed(tab).size == 2 and marks(tab) == [wall]
    tab.click(entry(1))
    expect marks(tab) == sample + ["Column 2, row 4: Shelf"]
  }
}
