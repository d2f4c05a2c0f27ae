import test_tabs { open_tab, wait }
import ../big_room { in_28 }
import ../reading { drawn, text_of }
import ./helpers { draw_big_room, in_12, own_solution, put, send_link, try_with, verdict }

with test_tabs

test "the link is withdrawn as soon as the plan changes" {
  tab = open_tab("/workshop")
  expect verdict(tab).starts_with("The foreman solved it") and tab.is_visible("Play it")
  put(tab, "Wall", 3, 2)
  expect not tab.is_visible("Play it")
}

test "a solution stays whole through edits that break it" {
  tab = open_tab("/workshop")
  try_with(tab, in_12)
  tab.type("Trails last", "6")
  expect verdict(tab).ends_with("it can't be done.")
  expect own_solution(tab) == "Your solution no longer works."
  expect tab.is_visible("Try it")
    and not tab.is_visible("Play it")
    and not tab.is_visible("Copy link")
  tab.type("Trails last", "7")
  expect verdict(tab) == "The foreman solved it in 12 moves."
  expect own_solution(tab) == "Your solution takes 12 moves."
  put(tab, "Porter", 6, 2)
  expect own_solution(tab) == "Your solution no longer works." and not tab.is_visible("Try it")
}

const gives_up = "There's too much here for the foreman to try."

test "a draft that the foreman gives up on is issued with its maker's solution" {
  set_time_limit(3m)
  tab = draw_big_room()
  expect verdict(tab) == "{gives_up} Try it yourself, or use less ice or more walls."
  expect not tab.is_visible("Play it") and not tab.is_visible("Copy link")
  try_with(tab, in_28)
  tab.reload()
  expect own_solution(tab) == "Your solution takes 28 moves." and not tab.is_visible("Play it")
  expect verdict(tab) == gives_up

  friend = send_link(tab)
  expect text_of(friend, "#par") == "28" and friend.address().ends_with("solution={in_28}")
  expect drawn(friend, "block") == ["3,3 9", "8,6 9", "3,8 9"]
  friend.click("Solution")
  wait(20s)
  expect text_of(friend, "dialog h2, .position") == "The maker's solution | 28 of 28"
  expect text_of(friend, "#replay .delivered") == "3 | 3 | 3"
}

test "the link comes and goes with the solution, and carries it only as far as the win" {
  set_time_limit(3m)
  tab = draw_big_room()
  try_with(tab, in_28)
  put(tab, "Wall", 1, 2)
  expect own_solution(tab) == "Your solution no longer works."
  expect verdict(tab).contains("Try it yourself") and not tab.is_visible("Play it")
  put(tab, "Wall", 1, 2)
  expect own_solution(tab) == "Your solution takes 28 moves."
  put(tab, "Wall", 9, 8)
  expect own_solution(tab) == "Your solution takes 19 moves."
  expect text_of(send_link(tab), "#par") == "19"
  put(tab, "Bay 3", 9, 8)
  expect own_solution(tab) == "Your solution takes 28 moves."
}
