import test_tabs { css, open_tab, wait }
import ../reading { drawn, move_count, play, status, text_of }
import ./helpers {
  entry, in_12, listed, marks, own_solution, put, sample, send_link, try_with, verdict,
}

with test_tabs

test "Try it is offered for a porter and a bay, even while the foreman is thinking" {
  tab = open_tab("/workshop")
  expect tab.is_visible("The foreman is trying it…") and tab.is_visible("Try it")
  put(tab, "Stone", 2, 2)
  put(tab, "Stone", 5, 2)
  expect tab.is_visible("Try it")
  put(tab, "Stone", each(6, 7), 2)
  expect not tab.is_visible("Try it")
}

test "a trial has the controls, outlines and count of ordinary play, and no par or help" {
  tab = open_tab("/workshop")
  tab.click("Try it")
  expect drawn(tab, "landing") == ["4,2 1"] and tab.is_visible("Trails last 9 moves")
  play(tab, "LLL")
  tab.press("z")
  tab.click("Move up")
  tab.press("h")
  wait(1s)
  expect drawn(tab, "porter") == ["4,1"] and status(tab).starts_with("Fill every bay")
  expect text_of(tab, ".docket dl") == "Moves 3"
  expect text_of(tab, "main .tools button") == "Undo | Redo | Restart | Back to the workshop"
  play(tab, "LLLDRRRRR")
  expect status(tab) == "Delivered in 12 moves!" and tab.is_visible("Signed for!")
  expect tab.count(css(".stars")) == 0
  tab.press("enter")
  expect marks(tab) == sample
}

test "a trial starts afresh each time, and saves no result or moves" {
  tab = open_tab("/workshop")
  tab.click("Try it")
  play(tab, each("LL", in_12))
  tab.click(each("Back to the workshop", "Workshop"))
  tab.click("Try it")
  expect move_count(tab) == 0 and tab.is_disabled("Undo")
  expect not tab.stored_keys(:local).any(key => key == "scores" or key.starts_with("unfinished"))
}

test "a trial's address leads anyone else to their own workshop" {
  tab = open_tab("/workshop")
  tab.click("Try it")
  friend = open_tab(tab.address(), browser: "phone")
  expect friend.address() == "/workshop" and friend.is_visible("Try it")
}

const in_16 = "UDUDLLULLLDRRRRR"

test "a trial is kept as it was made, less what was undone, and counted without its wandering" {
  tab = open_tab("/workshop")
  expect own_solution(tab) == ""
  tab.click("Try it")
  play(tab, "L")
  tab.click("Undo")
  play(tab, in_16)
  expect text_of(tab, "#moves, .victory p") == "Your solution takes 12 moves. | 16"
  expect (tab.stored(:local, "drafts") else "").contains("\"{in_16}\"")
  tab.click("Back to the workshop")
  expect own_solution(tab) == "Your solution takes 12 moves."
  expect verdict(tab) == "The foreman solved it in 12 moves."
  expect text_of(send_link(tab), "#par, #moves, #best") == "0 | 12 | –"

  // A trial that counts the same changes nothing, so there's only the first to take back.
  try_with(tab, in_12)
  tab.click("Undo")
  expect own_solution(tab) == ""
}

test "a trial's solution goes to its own draft, whatever another tab does meanwhile" {
  (tab, other) = (open_tab("/workshop"), open_tab("/workshop"))
  tab.click("Try it")
  other.click("New draft")
  play(tab, in_16)
  expect own_solution(other) == ""
  other.click(entry(1))
  expect own_solution(other) == "Your solution takes 12 moves."
}

test "a trial's solution is one step of the Undo that all tabs share" {
  (first, second) = (open_tab("/workshop"), open_tab("/workshop"))
  second.click("New draft")
  second.type("Name", "other")
  first.click("Try it")
  play(first, in_12)
  expect listed(second) == ["Untitled", "[other]"]
  second.click("Undo")
  expect listed(second) == ["[Untitled]", "other"] and own_solution(second) == ""
  expect marks(second) == sample
  expect move_count(first) == 12 and first.is_visible("Signed for!")
  first.click("Back to the workshop")
  first.click("Redo")
  for tab in [first, second] { expect own_solution(tab) == "Your solution takes 12 moves." }
}

test "a trial goes on if another tab deletes its draft, and its moves go to no other" {
  (tab, other) = (open_tab("/workshop"), open_tab("/workshop"))
  tab.click("Try it")
  other.click("Delete draft")
  play(tab, in_12)
  expect text_of(tab, ".victory p") == "This draft was deleted in another tab."
  tab.click("Back to the workshop")
  expect listed(tab) == ["[Untitled]"] and own_solution(tab) == ""
}

test "a trial of a drawing that another tab has changed doesn't replace a solution that works" {
  (tab, other) = (open_tab("/workshop"), open_tab("/workshop"))
  tab.click("Try it")
  put(other, "Wall", 3, 1)
  try_with(other, "UDUDLLDLLLURRRRR")
  play(tab, in_12)
  expect text_of(tab, ".victory p") == "Your solution takes 12 moves."
}
