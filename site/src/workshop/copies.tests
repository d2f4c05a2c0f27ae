import test_tabs { open_tab }
import ../reading { drawn, move_count, play, text_of }
import ../waiting { await_cellar }
import ./helpers { entry, listed, marks, own_solution, put, sample, settings, verdict }

with test_tabs

test "a copy of a numbered cellar starts at its start, and leaves its results and moves alone" {
  tab = open_tab("/cellars/14")
  play(tab, "LL")
  tab.click("Edit a copy")
  expect listed(tab) == ["Untitled", "[Double order]"] and settings(tab) == "6 by 5, 6"
  expect marks(tab).has("Column 5, row 3: Porter")
  expect own_solution(tab) == "Your solution takes 27 moves."
  _ = verdict(tab)
  tab.click("Play it")
  play(tab, "LLRUULDLLDRURRRDLLLDDRUULUR")
  expect text_of(tab, "h1, #best") == "Double order | 27"
  tab.visit("/cellars/14")
  expect text_of(tab, "#best") == "–" and move_count(tab) == 2
}

test "a copy of a link has its name if it has one, its size, and its solution as far as the win" {
  (query, name) = each(("", "[Untitled]"), ("&name=%20Vault", "[Vault]"))
  tab = open_tab("/shared?plan=@3.a&drying=4&solution=RRLL{query}")
  tab.click("Edit a copy")
  expect listed(tab) == ["Untitled", name] and settings(tab) == "4 by 1, 4"
  expect own_solution(tab) == "Your solution takes 2 moves."
  tab.type("Width", "5")
  expect settings(tab) == "5 by 1, 4"
  tab.click(entry(1))
  expect settings(tab) == "7 by 4, 9"
  tab.click("Undo")
  expect settings(tab) == "4 by 1, 4"
}

test "a daily or a random cellar can be copied too" {
  set_time_limit(2m)
  tab = open_tab(each("/daily", "/random/7"))
  await_cellar(tab)
  (name, par) = (text_of(tab, "h1"), text_of(tab, "#par"))
  things = ["block", "bay", "shelf"].map(class => drawn(tab, class))
  tab.click("Edit a copy")
  expect listed(tab) == ["Untitled", "[{name}]"]
  expect own_solution(tab) == "Your solution takes {par} moves."
  expect ["block", "bay", "shelf"].map(class => drawn(tab, class)) == things
}

test "a copy is one more step of the Undo that was saved, even in a tab that's new" {
  earlier = open_tab("/workshop")
  put(earlier, "Shelf", 1, 1)
  earlier.close()
  tab = open_tab("/cellars/3")
  tab.click("Edit a copy")
  expect drawn(tab, "splash") == ["4,2", "5,2", "6,2", "7,2"]
  tab.click("Undo")
  expect listed(tab) == ["[Untitled]"] and marks(tab) != sample
  tab.click("Undo")
  expect marks(tab) == sample
}
