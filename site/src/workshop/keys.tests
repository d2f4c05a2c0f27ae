// The keys for Undo and Redo in the workshop.
import random
import test_tabs { BrowserTab, css, open_tab }
import ../reading { move_count, play }
import ./deeds { Deed, carry_out, snapshot }
import ./helpers { listed, marks, put, sample, wall }

with test_tabs

const walled: List<Text> = [wall] + sample

// The sample, named "mine", and then given a wall.
fn named_and_walled(browser: Str = "tab") -> BrowserTab {
  tab = open_tab("/workshop", browser: browser)

  // Asking for layout moves a test to Chromium, which has an undo of its own for what's typed.
  _ = tab.bounding_box("Name")
  tab.type("Name", "mine")
  put(tab, "Wall", 1, 1)
  tab
}

test "the keys undo and redo changes in their order, and not the typing of a name" {
  tab = named_and_walled()
  for (key, name, squares) in [
    ("ctrl+z", "[mine]", sample),
    ("z", "[Untitled]", sample),
    ("ctrl+z", "[Untitled]", sample),
    ("y", "[mine]", sample),
    ("ctrl+shift+z", "[mine]", walled),
  ] {
    tab.press(key)
    expect listed(tab) == [name] and marks(tab) == squares
  }

  tab.type("Name", "lazy")
  expect listed(tab) == ["[lazy]"] and marks(tab) == walled
  tab.click("Try it")
  play(tab, "L")
  tab.press("z")
  expect move_count(tab) == 0
  tab.click("Back to the workshop")
  expect listed(tab) == ["[lazy]"] and marks(tab) == walled
}

const keys: List<(Text, Text)> = [
  ("z", "Undo"), ("ctrl+z", "Undo"), ("y", "Redo"), ("ctrl+shift+z", "Redo"),
]

// Each of these leaves the focus somewhere else, and none leaves it in Name.
const focus_movers: List<Deed> = [
  :paint, :resize, :rename_and_leave, :start_new, :delete, :switch, :undo, :redo,
  :click_the_heading,
]

test "whatever was done last, a key does just what its button does in another browser" {
  set_time_limit(3m)
  var rng = random.new(each(0..3))
  (by_key, by_button) = (named_and_walled(), named_and_walled(browser: "phone"))
  for _ in 0..20 {
    (deed, detail) = (focus_movers[rng.below(focus_movers.size)], u8(rng.below(256)))
    for tab in [by_key, by_button] { carry_out(deed, detail, tab) }
    for _ in 0..rng.below(4) {
      (key, button) = keys[rng.below(keys.size)]
      by_key.press(key)
      if by_button.is_enabled(button) { by_button.click(button) }
      expect snapshot(by_key) == snapshot(by_button)
    }
  }
}

test "a key that's held down counts as one press" {
  tab = named_and_walled()
  tab.key_down("z")
  tab.key_repeat("z")
  tab.key_up("z")
  expect listed(tab) == ["[mine]"] and marks(tab) == sample
}

test "no key changes a draft while the help is open, or in a trial" {
  set_time_limit(2m)
  tab = named_and_walled()
  put(tab, "Wall", 2, 1)
  tab.click("Undo")
  before = snapshot(tab)
  (way_in, way_out) = each(("How to play", "Close"), ("Try it", "Back to the workshop"))
  for (key, _) in keys {
    tab.click(way_in)
    tab.press(key)

    // This takes the focus off any button.
    tab.click(css(if way_in == "Try it" { "h1" } else { "dialog h2" }))
    tab.press(key)
    tab.click(way_out)
    expect snapshot(tab) == before
  }
}

test "in Name, the keys belong to the field" {
  tab = named_and_walled()
  tab.type("Name", "la")
  for key in ["z", "y"] { tab.press(key) }
  expect listed(tab) == ["[lazy]"]
  tab.press("ctrl+z")
  expect tab.value("Name") != "lazy" and marks(tab) == walled
  tab.press("ctrl+shift+z")
  expect listed(tab) == ["[lazy]"] and marks(tab) == walled
}

test "outside Name, the browser's own redo doesn't reach the name" {
  tab = named_and_walled()
  tab.press_in("Name", "x")
  tab.press("ctrl+z")
  tab.click(css("h1"))
  before = snapshot(tab)
  tab.press("ctrl+y")
  expect snapshot(tab) == before
}
