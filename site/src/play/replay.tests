import test_tabs { css, open_tab, wait }
import ../reading { move_count, play, text_of }

with test_tabs

test "the solution plays to its end, and leaves the player's attempt and score alone" {
  tab = open_tab("/")
  play(tab, "D")
  tab.click("Solution")
  expect text_of(tab, "dialog h2") == "The foreman's solution"
  play(tab, "R")
  wait(10s)
  expect text_of(tab, ".position") == "6 of 6" and text_of(tab, "#replay .delivered") == "2"
  tab.click("Play")
  expect text_of(tab, ".position") == "0 of 6"
  tab.press("escape")
  expect tab.count(css("#replay")) == 0 and move_count(tab) == 1 and text_of(tab, "#best") == "–"
  play(tab, "R")
  expect move_count(tab) == 2
}

test "stepping through the solution pauses it, and stops at each end" {
  tab = open_tab("/")
  tab.click("Solution")
  tab.click("Previous move")
  wait(5s)
  expect text_of(tab, ".position") == "0 of 6"
  tab.type("Move", "2")
  expect text_of(tab, "#replay .block") == "4"
  for _ in 0..5 { tab.click("Next move") }
  expect text_of(tab, ".position") == "6 of 6"
}
