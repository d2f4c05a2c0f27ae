import test_tabs { open_tab }
import ../reading { play, text_of }
import ./helpers { entry, listed, own_solution, put, try_with, verdict }

with test_tabs

const in_12 = "LLULLLDRRRRR"
const in_16 = "UDUDLLULLLDRRRRR"

test "the shortest trial is kept, less what was undone, and Undo takes back the keeping" {
  tab = open_tab("/workshop")
  expect own_solution(tab) == ""
  try_with(tab, in_16)
  expect own_solution(tab) == "Your solution takes 16 moves."
  tab.click("Try it")
  play(tab, "L")
  tab.click("Undo")
  play(tab, "UDLLULLLDRRRRR")
  expect text_of(tab, ".victory p") == "Your solution takes 14 moves."
  tab.click("Back to the workshop")
  try_with(tab, in_16)
  expect own_solution(tab) == "Your solution takes 14 moves."
  tab.click("Undo")
  expect own_solution(tab) == "Your solution takes 16 moves."
  expect verdict(tab) == "The foreman solved it in 12 moves."
  tab.click("Play it")
  expect text_of(tab, "#par, #moves, #best") == "0 | 12 | –"
}

test "a solution stays whole through edits that break it" {
  tab = open_tab("/workshop")
  try_with(tab, in_12)
  tab.type("Trails last", "6")
  expect verdict(tab).ends_with("it can't be done.")
  expect own_solution(tab) == "Your solution no longer works."
  expect tab.is_visible("Try it")
    and not tab.is_visible("Play it")
    and not tab.is_visible("Copy link")
  tab.type("Trails last", "7")
  expect verdict(tab) == "The foreman solved it in 12 moves."
  expect own_solution(tab) == "Your solution takes 12 moves."
  put(tab, "Porter", 6, 2)
  expect own_solution(tab) == "Your solution no longer works." and not tab.is_visible("Try it")
}

test "a trial's solution goes to its own draft, whatever another tab does meanwhile" {
  (tab, other) = (open_tab("/workshop"), open_tab("/workshop"))
  tab.click("Try it")
  other.click("New draft")
  play(tab, in_16)
  expect own_solution(other) == ""
  other.click(entry(1))
  expect own_solution(other) == "Your solution takes 16 moves."
}

test "a trial goes on if another tab deletes its draft, and its moves go to no other" {
  (tab, other) = (open_tab("/workshop"), open_tab("/workshop"))
  tab.click("Try it")
  other.click("Delete draft")
  play(tab, in_12)
  expect text_of(tab, ".victory p") == "This draft was deleted in another tab."
  tab.click("Back to the workshop")
  expect listed(tab) == ["[Untitled]"] and own_solution(tab) == ""
}

test "a trial of a drawing that another tab has changed doesn't replace a solution that works" {
  (tab, other) = (open_tab("/workshop"), open_tab("/workshop"))
  tab.click("Try it")
  put(other, "Wall", 3, 1)
  try_with(other, "UDUDLLDLLLURRRRR")
  play(tab, in_12)
  expect text_of(tab, ".victory p") == "Your solution takes 16 moves."
}
