import test_tabs { css, open_tab, wait }
import ../reading { drawn, move_count, play, status, text_of }
import ./helpers { marks, put, sample }

with test_tabs

test "Try it is offered for a porter and a bay, even while the foreman is thinking" {
  tab = open_tab("/workshop")
  expect tab.is_visible("The foreman is trying it…") and tab.is_visible("Try it")
  put(tab, "Stone", 2, 2)
  put(tab, "Stone", 5, 2)
  expect tab.is_visible("Try it")
  put(tab, "Stone", each(6, 7), 2)
  expect not tab.is_visible("Try it")
}

test "a trial has the controls, outlines and count of ordinary play, and no par or help" {
  tab = open_tab("/workshop")
  tab.click("Try it")
  expect drawn(tab, "landing") == ["4,2 1"] and tab.is_visible("Trails last 9 moves")
  play(tab, "LLL")
  tab.press("z")
  tab.click("Move up")
  tab.press("h")
  wait(1s)
  expect drawn(tab, "porter") == ["4,1"] and status(tab).starts_with("Fill every bay")
  expect text_of(tab, ".docket dl") == "Moves 3"
  expect text_of(tab, "main .tools button") == "Undo | Redo | Restart | Back to the workshop"
  play(tab, "LLLDRRRRR")
  expect status(tab) == "Delivered in 12 moves!" and tab.is_visible("Signed for!")
  expect tab.count(css(".stars")) == 0
  tab.press("enter")
  expect marks(tab) == sample
}

test "a trial starts afresh each time, and saves no result or moves" {
  tab = open_tab("/workshop")
  tab.click("Try it")
  play(tab, each("LL", "LLULLLDRRRRR"))
  tab.click(each("Back to the workshop", "Workshop"))
  tab.click("Try it")
  expect move_count(tab) == 0 and tab.is_disabled("Undo")
  expect not tab.stored_keys(:local).any(key => key == "scores" or key.starts_with("unfinished"))
}

test "a trial's address leads anyone else to their own workshop" {
  tab = open_tab("/workshop")
  tab.click("Try it")
  friend = open_tab(tab.address(), browser: "phone")
  expect friend.address() == "/workshop" and friend.is_visible("Try it")
}
