// The keys for Undo and Redo in the workshop.
import test_tabs { BrowserTab, css, open_tab }
import ../reading { move_count, play }
import ./helpers { listed, marks, put, sample }

with test_tabs

const walled: List<Text> = ["Column 1, row 1: Wall"] + sample

// The sample, named "mine", and then given a wall.
fn named_and_walled() -> BrowserTab {
  tab = open_tab("/workshop")

  // Asking for layout moves a test to Chromium, which has an undo of its own for what's typed.
  _ = tab.bounding_box("Name")
  tab.type("Name", "mine")
  put(tab, "Wall", 1, 1)
  tab
}

test "the keys undo and redo changes in their order, and not the typing of a name" {
  tab = named_and_walled()
  for (key, name, squares) in [
    ("ctrl+z", "[mine]", sample),
    ("z", "[Untitled]", sample),
    ("ctrl+z", "[Untitled]", sample),
    ("y", "[mine]", sample),
    ("ctrl+shift+z", "[mine]", walled),
  ] {
    tab.press(key)
    expect listed(tab) == [name] and marks(tab) == squares
  }

  tab.type("Name", "lazy")
  expect listed(tab) == ["[lazy]"] and marks(tab) == walled
  tab.click("Try it")
  play(tab, "L")
  tab.press("z")
  expect move_count(tab) == 0
  tab.click("Back to the workshop")
  expect listed(tab) == ["[lazy]"] and marks(tab) == walled
}
