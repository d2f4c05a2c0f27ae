import test_tabs { BrowserTab, open_tab, wait }
import ../reading { drawn, play, text_of }
import ./helpers {
  entry, listed, marks, own_solution, put, sample, send_link, settings, try_with, verdict,
}

with test_tabs

const in_12 = "LLULLLDRRRRR"
const in_16 = "UDUDLLULLLDRRRRR"

test "the shortest trial is kept, less what was undone, and Undo takes back the keeping" {
  tab = open_tab("/workshop")
  expect own_solution(tab) == ""
  try_with(tab, in_16)
  expect own_solution(tab) == "Your solution takes 16 moves."
  tab.click("Try it")
  play(tab, "L")
  tab.click("Undo")
  play(tab, "UDLLULLLDRRRRR")
  expect text_of(tab, ".victory p") == "Your solution takes 14 moves."
  tab.click("Back to the workshop")
  try_with(tab, in_16)
  expect own_solution(tab) == "Your solution takes 14 moves."
  tab.click("Undo")
  expect own_solution(tab) == "Your solution takes 16 moves."
  expect verdict(tab) == "The foreman solved it in 12 moves."
  tab.click("Play it")
  expect text_of(tab, "#par, #moves, #best") == "0 | 12 | –"
}

test "a solution stays whole through edits that break it" {
  tab = open_tab("/workshop")
  try_with(tab, in_12)
  tab.type("Trails last", "6")
  expect verdict(tab).ends_with("it can't be done.")
  expect own_solution(tab) == "Your solution no longer works."
  expect tab.is_visible("Try it")
    and not tab.is_visible("Play it")
    and not tab.is_visible("Copy link")
  tab.type("Trails last", "7")
  expect verdict(tab) == "The foreman solved it in 12 moves."
  expect own_solution(tab) == "Your solution takes 12 moves."
  put(tab, "Porter", 6, 2)
  expect own_solution(tab) == "Your solution no longer works." and not tab.is_visible("Try it")
}

test "a trial's solution goes to its own draft, whatever another tab does meanwhile" {
  (tab, other) = (open_tab("/workshop"), open_tab("/workshop"))
  tab.click("Try it")
  other.click("New draft")
  play(tab, in_16)
  expect own_solution(other) == ""
  other.click(entry(1))
  expect own_solution(other) == "Your solution takes 16 moves."
}

test "a trial goes on if another tab deletes its draft, and its moves go to no other" {
  (tab, other) = (open_tab("/workshop"), open_tab("/workshop"))
  tab.click("Try it")
  other.click("Delete draft")
  play(tab, in_12)
  expect text_of(tab, ".victory p") == "This draft was deleted in another tab."
  tab.click("Back to the workshop")
  expect listed(tab) == ["[Untitled]"] and own_solution(tab) == ""
}

test "a trial of a drawing that another tab has changed doesn't replace a solution that works" {
  (tab, other) = (open_tab("/workshop"), open_tab("/workshop"))
  tab.click("Try it")
  put(other, "Wall", 3, 1)
  try_with(other, "UDUDLLDLLLURRRRR")
  play(tab, in_12)
  expect text_of(tab, ".victory p") == "Your solution takes 16 moves."
}

const in_28 = "DDRRRRRRRDRDDLLLLLLDLDRRRRRR"
const gives_up = "There's too much here for the foreman to try."

// A second draft, on which the foreman gives up.
fn open_room() -> BrowserTab {
  tab = open_tab("/workshop")
  tab.click("New draft")
  tab.type("Width", "10")
  tab.type("Height", "10")
  put(tab, "Porter", 1, 1)
  for (column, row) in [(3, 3), (8, 6), (3, 8)] { put(tab, "Ice 9", column, row) }
  for (column, row) in [(9, 3), (2, 6), (9, 8)] { put(tab, "Bay 3", column, row) }
  tab
}

test "a draft that the foreman gives up on is issued with its maker's solution" {
  set_time_limit(3m)
  tab = open_room()
  expect verdict(tab) == "{gives_up} Try it yourself, or use less ice or more walls."
  expect not tab.is_visible("Play it") and not tab.is_visible("Copy link")
  try_with(tab, in_28)
  tab.reload()
  expect own_solution(tab) == "Your solution takes 28 moves." and not tab.is_visible("Play it")
  expect verdict(tab) == gives_up

  friend = send_link(tab)
  expect text_of(friend, "#par") == "28" and friend.address().ends_with("solution={in_28}")
  expect drawn(friend, "block") == ["2,2 9", "7,5 9", "2,7 9"]
  friend.click("Solution")
  wait(20s)
  expect text_of(friend, "dialog h2, .position") == "The maker's solution | 28 of 28"
  expect text_of(friend, "#replay .delivered") == "3 | 3 | 3"
}

test "the link comes and goes with the solution, and carries it only as far as the win" {
  set_time_limit(3m)
  tab = open_room()
  try_with(tab, in_28)
  put(tab, "Wall", 1, 2)
  expect own_solution(tab) == "Your solution no longer works."
  expect verdict(tab).contains("Try it yourself") and not tab.is_visible("Play it")
  put(tab, "Wall", 1, 2)
  expect own_solution(tab) == "Your solution takes 28 moves."
  put(tab, "Wall", 9, 8)
  expect own_solution(tab) == "Your solution takes 19 moves."
  expect text_of(send_link(tab), "#par") == "19"
  put(tab, "Bay 3", 9, 8)
  expect own_solution(tab) == "Your solution takes 28 moves."
}

test "deleted drafts come back in their places, with their solutions, after a reload" {
  set_time_limit(3m)
  tab = open_room()
  try_with(tab, in_28)
  room = marks(tab)
  tab.click("New draft")
  tab.click(entry(2))
  tab.click("Delete draft")
  tab.reload()
  expect listed(tab) == ["[Untitled]", "Untitled"] and marks(tab) == sample
  tab.click("Undo")
  expect listed(tab) == ["Untitled", "[Untitled]", "Untitled"]
  expect own_solution(tab) == "Your solution takes 28 moves."

  for _ in 0..3 { tab.click("Delete draft") }
  expect listed(tab) == ["[Untitled]"] and marks(tab) == [] and settings(tab) == "7 by 4, 9"
  for _ in 0..3 { tab.click("Undo") }
  expect listed(tab) == ["Untitled", "[Untitled]", "Untitled"] and marks(tab) == room
  expect own_solution(tab) == "Your solution takes 28 moves."
  tab.click(entry(1))
  expect marks(tab) == sample
  tab.click(entry(3))
  expect marks(tab) == []
}
