import test_tabs { css, open_tab }
import ./helpers { entry, listed, marks, sample, settings, three_drafts, wall }

with test_tabs

test "a new draft is an empty room at the end of the list, and costs no other" {
  tab = open_tab("/workshop")
  tab.type("Width", "8")
  tab.type("Trails last", "2")
  tab.click("New draft")
  expect listed(tab) == ["Untitled", "[Untitled]"]
  expect marks(tab) == [] and settings(tab) == "7 by 4, 9"
  tab.click(entry(1))
  expect marks(tab) == sample and settings(tab) == "8 by 4, 2"
}

test "each draft has a picture of its own, even with no porter" {
  tab = three_drafts()
  expect [1, 2, 3].map(n => tab.count(css(".drafts li:nth-child({n}) [fill=none]"))) == [2, 1, 0]
  expect tab.count(css(".drafts li circle")) == 1
}

test "the drawing stays in view beside a long list of drafts" {
  set_time_limit(2m)
  tab = open_tab("/workshop")
  tab.resize(1280, 800)
  for _ in 0..15 { tab.click("New draft") }
  tab.scroll_by("New draft", 0.0, 2000.0)
  header = tab.bounding_box(css("header"))
  expect header.y + header.height <= 0.0
  for box in [tab.bounding_box(entry(16)), tab.bounding_box(css("#board"))] {
    expect box.y >= 0.0 and box.y + box.height <= 800.0
  }
}

test "the workshop reopens at the draft that was last open" {
  tab = three_drafts()
  tab.click(entry(2))
  tab.close()
  expect marks(open_tab("/workshop")) == [wall]
}

test "deleting opens the first draft that's left, or a new one, and Undo puts each back" {
  tab = three_drafts()
  tab.click(entry(2))
  tab.click("Delete draft")
  expect listed(tab) == ["[Untitled]", "Untitled"] and marks(tab) == sample
  tab.click("Undo")
  expect listed(tab) == ["Untitled", "[Untitled]", "Untitled"] and marks(tab) == [wall]
  tab.click(entry(1))
  tab.click("Delete draft")
  tab.click(entry(2))
  tab.click("Delete draft")
  expect marks(tab) == [wall]
  tab.click("Delete draft")
  expect listed(tab) == ["[Untitled]"] and marks(tab) == []
  tab.click("Undo")
  expect listed(tab) == ["[Untitled]"] and marks(tab) == [wall]
}
