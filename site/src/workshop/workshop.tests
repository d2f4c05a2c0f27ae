import test_tabs { css, open_tab }
import ../reading { drawn, play }
import ./helpers { put, send_link, verdict }

with test_tabs

test "a cellar is built from nothing, and a friend plays it from its link" {
  tab = open_tab("/workshop")
  tab.click("Clear")
  expect verdict(tab) == "Put the porter somewhere."
  put(tab, "Porter", 1, 1)
  expect verdict(tab) == "Mark at least one bay."
  put(tab, "Bay 2", 4, 1)
  put(tab, "Ice 3", 2, 1)
  put(tab, "Wall", 1, 2)
  expect verdict(tab).ends_with("it can't be done.") and not tab.is_visible("Copy link")
  put(tab, "Spill", 3, 1)
  tab.type("Trails last", "3")
  expect verdict(tab) == "The foreman solved it in 1 move."
  friend = send_link(tab)
  expect tab.is_visible("Copied")
  expect drawn(friend, "countdown") == ["3,1 3"] and drawn(friend, "bay") == ["4,1 2"]
  play(friend, "R")
  expect friend.is_visible("Right on par.")
}

test "Enter and Space paint the square that has the focus" {
  tab = open_tab("/workshop")
  square = css("[aria-label^='Column 1, row 4:']")
  tab.click("Bay 4")
  tab.focus(square)
  tab.press("enter")
  expect tab.name_of(square) == "Column 1, row 4: Bay 4"
  expect verdict(tab) == "Each bay needs a block of its own, at least one size larger."
  expect tab.is_visible("Try it") and not tab.is_visible("Play it")
  tab.press("space")
  expect tab.name_of(square) == "Column 1, row 4: Stone"
  expect verdict(tab) == "The foreman solved it in 12 moves."
}
