import test_tabs { open_tab, wait }
import ../big_room { in_28 }
import ../reading { drawn, move_count, play, text_of }
import ./helpers {
  draw_big_room, entry, in_12, listed, marks, own_solution, put, sample, send_link, settings,
  try_with, verdict,
}

with test_tabs

const in_16 = "UDUDLLULLLDRRRRR"

test "a trial is kept as it was made, less what was undone, and counted without its wandering" {
  tab = open_tab("/workshop")
  expect own_solution(tab) == ""
  tab.click("Try it")
  play(tab, "L")
  tab.click("Undo")
  play(tab, in_16)
  expect text_of(tab, "#moves, .victory p") == "Your solution takes 12 moves. | 16"
  expect (tab.stored(:local, "drafts") else "").contains("\"{in_16}\"")
  tab.click("Back to the workshop")
  expect own_solution(tab) == "Your solution takes 12 moves."
  expect verdict(tab) == "The foreman solved it in 12 moves."
  expect text_of(send_link(tab), "#par, #moves, #best") == "0 | 12 | –"

  // A trial that counts the same changes nothing, so there's only the first to take back.
  try_with(tab, in_12)
  tab.click("Undo")
  expect own_solution(tab) == ""
}

test "a solution stays whole through edits that break it" {
  tab = open_tab("/workshop")
  try_with(tab, in_12)
  tab.type("Trails last", "6")
  expect verdict(tab).ends_with("it can't be done.")
  expect own_solution(tab) == "Your solution no longer works."
  expect tab.is_visible("Try it")
    and not tab.is_visible("Play it")
    and not tab.is_visible("Copy link")
  tab.type("Trails last", "7")
  expect verdict(tab) == "The foreman solved it in 12 moves."
  expect own_solution(tab) == "Your solution takes 12 moves."
  put(tab, "Porter", 6, 2)
  expect own_solution(tab) == "Your solution no longer works." and not tab.is_visible("Try it")
}

test "a trial's solution goes to its own draft, whatever another tab does meanwhile" {
  (tab, other) = (open_tab("/workshop"), open_tab("/workshop"))
  tab.click("Try it")
  other.click("New draft")
  play(tab, in_16)
  expect own_solution(other) == ""
  other.click(entry(1))
  expect own_solution(other) == "Your solution takes 12 moves."
}

test "a trial's solution is one step of the Undo that all tabs share" {
  (first, second) = (open_tab("/workshop"), open_tab("/workshop"))
  second.click("New draft")
  second.type("Name", "other")
  first.click("Try it")
  play(first, in_12)
  expect listed(second) == ["Untitled", "[other]"]
  second.click("Undo")
  expect listed(second) == ["[Untitled]", "other"] and own_solution(second) == ""
  expect marks(second) == sample
  expect move_count(first) == 12 and first.is_visible("Signed for!")
  first.click("Back to the workshop")
  first.click("Redo")
  for tab in [first, second] { expect own_solution(tab) == "Your solution takes 12 moves." }
}

test "a trial goes on if another tab deletes its draft, and its moves go to no other" {
  (tab, other) = (open_tab("/workshop"), open_tab("/workshop"))
  tab.click("Try it")
  other.click("Delete draft")
  play(tab, in_12)
  expect text_of(tab, ".victory p") == "This draft was deleted in another tab."
  tab.click("Back to the workshop")
  expect listed(tab) == ["[Untitled]"] and own_solution(tab) == ""
}

test "a trial of a drawing that another tab has changed doesn't replace a solution that works" {
  (tab, other) = (open_tab("/workshop"), open_tab("/workshop"))
  tab.click("Try it")
  put(other, "Wall", 3, 1)
  try_with(other, "UDUDLLDLLLURRRRR")
  play(tab, in_12)
  expect text_of(tab, ".victory p") == "Your solution takes 12 moves."
}

const gives_up = "There's too much here for the foreman to try."

test "a draft that the foreman gives up on is issued with its maker's solution" {
  set_time_limit(3m)
  tab = draw_big_room()
  expect verdict(tab) == "{gives_up} Try it yourself, or use less ice or more walls."
  expect not tab.is_visible("Play it") and not tab.is_visible("Copy link")
  try_with(tab, in_28)
  tab.reload()
  expect own_solution(tab) == "Your solution takes 28 moves." and not tab.is_visible("Play it")
  expect verdict(tab) == gives_up

  friend = send_link(tab)
  expect text_of(friend, "#par") == "28" and friend.address().ends_with("solution={in_28}")
  expect drawn(friend, "block") == ["3,3 9", "8,6 9", "3,8 9"]
  friend.click("Solution")
  wait(20s)
  expect text_of(friend, "dialog h2, .position") == "The maker's solution | 28 of 28"
  expect text_of(friend, "#replay .delivered") == "3 | 3 | 3"
}

test "the link comes and goes with the solution, and carries it only as far as the win" {
  set_time_limit(3m)
  tab = draw_big_room()
  try_with(tab, in_28)
  put(tab, "Wall", 1, 2)
  expect own_solution(tab) == "Your solution no longer works."
  expect verdict(tab).contains("Try it yourself") and not tab.is_visible("Play it")
  put(tab, "Wall", 1, 2)
  expect own_solution(tab) == "Your solution takes 28 moves."
  put(tab, "Wall", 9, 8)
  expect own_solution(tab) == "Your solution takes 19 moves."
  expect text_of(send_link(tab), "#par") == "19"
  put(tab, "Bay 3", 9, 8)
  expect own_solution(tab) == "Your solution takes 28 moves."
}

test "deleted drafts come back in their places, with their solutions, after a reload" {
  set_time_limit(3m)
  tab = draw_big_room()
  try_with(tab, in_28)
  room = marks(tab)
  tab.click("New draft")
  tab.click(entry(2))
  tab.click("Delete draft")
  tab.reload()
  expect listed(tab) == ["[Untitled]", "Untitled"] and marks(tab) == sample
  tab.click("Undo")
  expect listed(tab) == ["Untitled", "[Untitled]", "Untitled"]
  expect own_solution(tab) == "Your solution takes 28 moves."

  for _ in 0..3 { tab.click("Delete draft") }
  expect listed(tab) == ["[Untitled]"] and marks(tab) == [] and settings(tab) == "7 by 4, 9"
  for _ in 0..3 { tab.click("Undo") }
  expect listed(tab) == ["Untitled", "[Untitled]", "Untitled"] and marks(tab) == room
  expect own_solution(tab) == "Your solution takes 28 moves."
  tab.click(entry(1))
  expect marks(tab) == sample
  tab.click(entry(3))
  expect marks(tab) == []
}
