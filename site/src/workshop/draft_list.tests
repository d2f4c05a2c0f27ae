import test_tabs { BrowserTab, css, open_tab }
import ./helpers { entry, listed, marks, put, sample, settings, three_drafts, wall }

with test_tabs

test "a new draft is an empty room at the end of the list, and costs no other" {
  tab = open_tab("/workshop")
  tab.type("Width", "8")
  tab.type("Trails last", "2")
  tab.click("New draft")
  expect listed(tab) == ["Untitled", "[Untitled]"]
  expect marks(tab) == [] and settings(tab) == "7 by 4, 9"
  tab.click(entry(1))
  expect marks(tab) == sample and settings(tab) == "8 by 4, 2"
}

test "each draft has a picture of its own, even with no porter" {
  tab = three_drafts()
  expect [1, 2, 3].map(n => tab.count(css(".drafts li:nth-child({n}) [fill=none]"))) == [2, 1, 0]
  expect tab.count(css(".drafts li circle")) == 1
}

test "the drawing stays in view beside a long list of drafts" {
  set_time_limit(2m)
  tab = open_tab("/workshop")
  tab.resize(1280, 800)
  for _ in 0..15 { tab.click("New draft") }
  tab.scroll_by("New draft", 0.0, 2000.0)
  header = tab.bounding_box(css("header"))
  expect header.y + header.height <= 0.0
  for box in [tab.bounding_box(entry(16)), tab.bounding_box(css("#board"))] {
    expect box.y >= 0.0 and box.y + box.height <= 800.0
  }
}

test "the workshop reopens at the draft that was last open" {
  tab = three_drafts()
  tab.click(entry(2))
  tab.close()
  expect marks(open_tab("/workshop")) == [wall]
}

test "coming back to a draft makes it the last one open, whatever another tab opened meanwhile" {
  (first, second) = (three_drafts(), open_tab("/workshop"))
  first.click("Cellars")
  second.click(entry(1))
  first.click("Workshop")
  first.reload()
  expect listed(first) == ["Untitled", "Untitled", "[Untitled]"]
}

test "deleting opens the first draft that's left, or a new one, and Undo puts each back" {
  tab = three_drafts()
  tab.click(entry(2))
  tab.click("Delete draft")
  expect listed(tab) == ["[Untitled]", "Untitled"] and marks(tab) == sample
  tab.click("Undo")
  expect listed(tab) == ["Untitled", "[Untitled]", "Untitled"] and marks(tab) == [wall]
  tab.click(entry(1))
  tab.click("Delete draft")
  tab.click(entry(2))
  tab.click("Delete draft")
  expect marks(tab) == [wall]
  tab.click("Delete draft")
  expect listed(tab) == ["[Untitled]"] and marks(tab) == []
  tab.click("Undo")
  expect listed(tab) == ["[Untitled]"] and marks(tab) == [wall]
}

test "another tab's switch or change doesn't move this one, or drop its Undo" {
  (first, second) = (three_drafts(), open_tab("/workshop"))
  second.click(entry(1))
  first.click("Cellars")
  first.click("Workshop")
  second.click(entry(2))
  expect listed(first) == ["Untitled", "Untitled", "[Untitled]"] and first.is_enabled("Undo")
  second.click("Clear")
  expect listed(first) == ["Untitled", "Untitled", "[Untitled]"] and first.is_enabled("Undo")
}

test "a tab whose draft another has deleted stays on the first, even once that's undone" {
  (first, second) = (three_drafts(), open_tab("/workshop"))
  second.click("Delete draft")
  second.click("Undo")
  expect listed(first) == ["[Untitled]", "Untitled", "Untitled"]
  expect listed(second) == ["Untitled", "Untitled", "[Untitled]"]
}

test "a tab that's on another screen keeps its draft through a deletion that's undone" {
  (first, second) = (three_drafts(), open_tab("/workshop"))
  first.click("Cellars")
  second.click("Delete draft")
  second.click("Undo")
  first.click("Workshop")
  expect listed(first) == ["Untitled", "Untitled", "[Untitled]"]
}

test "another tab's change ends a rename, and each is a step" {
  (first, second) = (open_tab("/workshop"), open_tab("/workshop"))
  first.type("Name", "Old")
  put(second, "Wall", 1, 1)
  first.type("Name", "New")
  second.click("Undo")
  expect first.value("Name") == "Old" and marks(first) == [wall] + sample
  second.click("Undo")
  expect first.value("Name") == "Old" and marks(first) == sample
}

test "a draft that's deleted in one tab can be brought back after a change in another" {
  first = open_tab("/workshop")
  first.click("New draft")
  first.type("Name", "precious")
  second = open_tab("/workshop")
  first.click("Delete draft")
  put(second, "Wall", 1, 1)
  first.click("Undo")
  expect marks(first) == sample and marks(second) == sample
  second.click("Undo")
  expect listed(second) == ["Untitled", "[precious]"]
  expect listed(first) == ["[Untitled]", "precious"]
  first.click("Redo")
  for tab in [first, second] {
    expect listed(tab) == ["[Untitled]"]
    tab.reload()
  }

  either = each(first, second)
  either.click("Undo")
  expect listed(either) == ["Untitled", "[precious]"]
}

// Has `tab` miss what's done in another, as it would if it were frozen.
fn behind_the_back_of(tab: BrowserTab, steps: fn(BrowserTab)) {
  other = open_tab("/cellars", browser: "copy")
  for key in tab.stored_keys(:local) { other.store(:local, key, tab.stored(:local, key)) }
  other.visit("/workshop")
  steps(other)
  for key in other.stored_keys(:local) {
    tab.store(:local, key, other.stored(:local, key), is_heard: false)
  }
}

test "a tab that missed another's change doesn't save over it" {
  tab = three_drafts()
  behind_the_back_of(tab, other => {
    other.click(entry(1))
    other.click("Clear")
  })

  button = each("New draft", "Delete draft", "Column 1, row 1: Stone")
  tab.click(button)
  tab.reload()
  tab.click(entry(1))
  expect marks(tab) == []
}

test "a tab that missed another's changes undoes the latest, even if they left the drafts alike" {
  tab = three_drafts()
  walls = each(1, 2)
  behind_the_back_of(tab, other => {
    other.click(entry(1))
    for _ in 0..walls { put(other, "Wall", 1, 1) }
  })

  tab.click("Undo")
  expect listed(tab) == ["[Untitled]", "Untitled", "Untitled"]
  expect marks(tab) == if walls == 1 { sample } else { [wall] + sample }
}

test "what's meant for a draft that another tab has deleted isn't done to a different one" {
  tab = three_drafts()
  behind_the_back_of(tab, other => other.click("Delete draft"))
  tab.click(each("Delete draft", "Column 1, row 1: Stone"))
  expect listed(tab) == ["[Untitled]", "Untitled"] and marks(tab) == sample
}

test "a click on a square that another tab has cut off does nothing" {
  tab = three_drafts()
  behind_the_back_of(tab, other => other.type("Width", "3"))
  put(tab, "Wall", 7, 1)
  expect marks(tab) == [] and settings(tab) == "3 by 4, 9"
}
