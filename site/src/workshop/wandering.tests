// How the maker's solution is counted and sent, on drafts that the foreman gives up on.
import test_tabs { BrowserTab, open_tab }
import ../big_room { big_plan, in_42 }
import ../reading { text_of }
import ./helpers { draw_big_room, own_solution, put, send_link, try_with, verdict }

with test_tabs

// The workshop shows this count, and so does its link as par. Returns the link's solution.
fn expect_to_send(tab: BrowserTab, count: Int) -> Text {
  expect own_solution(tab) == "Your solution takes {count} moves."
  friend = send_link(tab)
  expect text_of(friend, "#par") == "{count}"
  friend.address().cut_text("solution=").1 else panic("the link has no solution")
}

test "the link has the maker's pushes with the shortest walks, also after a reload" {
  set_time_limit(3m)
  tab = draw_big_room()
  try_with(tab, in_42)
  expect own_solution(tab) == "Your solution takes 28 moves."
  tab.reload()
  sent = expect_to_send(tab, 28)
  expect sent[..3].bytes.sorted() == "DDR".bytes and sent[3..9] == "RRRRRR"
  expect sent.ends_with("DLDRRRRRR")
}

test "the moves as they were made decide how far a solution counts, and whether it works" {
  set_time_limit(3m)
  tab = draw_big_room()
  try_with(tab, in_42)
  put(tab, "Wall", 9, 8)
  _ = expect_to_send(tab, 19)
  tab.click("Undo")
  put(tab, "Wall", 4, 1)
  expect own_solution(tab) == "Your solution no longer works."
  expect verdict(tab).contains("Try it yourself")
  expect not tab.is_visible("Play it") and not tab.is_visible("Copy link")
  tab.click("Undo")
  expect own_solution(tab) == "Your solution takes 28 moves."
}

test "the walks are the shortest on the drawing as it is now" {
  set_time_limit(3m)
  in_34 = "RRRDDDLLURRRRRRDRDDLLLLLLDLDRRRRRR"
  tab = draw_big_room()
  for column in [1, 2] { put(tab, "Wall", column, 2) }
  try_with(tab, in_34)
  expect expect_to_send(tab, 34) == in_34
  put(tab, "Wall", 2, 2)
  expect expect_to_send(tab, 28).starts_with("RDD")
  put(tab, "Shelf", 2, 2)
  expect own_solution(tab) == "Your solution takes 34 moves."
}

test "a trial of more moves replaces the solution if it counts fewer" {
  set_time_limit(3m)
  in_35 = "DDRRRRRRRDLLLLLLDDDDRRRRRRURULLLLLL"
  tab = draw_big_room()
  for (moves, count) in [(in_35, 35), (in_42, 28), (in_35, 28)] {
    try_with(tab, moves)
    expect own_solution(tab) == "Your solution takes {count} moves."
  }

  tab.click("Undo")
  expect own_solution(tab) == "Your solution takes 35 moves."
}

test "a link that was sent keeps its par, and its copy's solution is shortened" {
  tab = open_tab("/shared?plan=.@3.a&drying=4&solution=LRLRRR")
  expect text_of(tab, "#par") == "6"
  tab.click("Edit a copy")
  expect own_solution(tab) == "Your solution takes 2 moves."
}

test "a solution that an older page saved is shortened, and one Undo still takes it away" {
  set_time_limit(3m)
  drafts = `{"all":[{"id":1,"drawing":{"plan":"`
    + big_plan.text()
    + `","drying_time":9},"solution":"`
    + in_42
    + `","name":""}],"next_id":2}`
  steps = `"earlier":[{"at":0,"change":{"solve":""}}],"later":[]`
  tab = open_tab("/")
  tab.store(:local, "drafts", drafts)
  tab.store(:local, "workshop history", `{"drafts":` + drafts + ",{steps}}")
  tab.visit("/workshop")
  _ = expect_to_send(tab, 28)
  expect tab.stored(:local, "drafts") == drafts
  tab.click("Undo")
  expect own_solution(tab) == ""
}

test "a link still opens if its maker had to wait for a spill to dry" {
  set_time_limit(3m)
  tab = draw_big_room()
  put(tab, "Spill", 4, 3)

  // The first push has to wait for 9 moves, and every walk to it is odd in length.
  try_with(tab, "RLRLRLRL{in_42}")
  expect expect_to_send(tab, 34).ends_with("DLDRRRRRR")
}
