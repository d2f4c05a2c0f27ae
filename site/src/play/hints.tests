import test_tabs { css, open_tab }
import ../big_room { big_link }
import ../reading { drawn, move_count, play, status, text_of }
import ../waiting { ask_for_hint, await_foreman }

with test_tabs

test "a hint is drawn and told, and shortens as it's followed" {
  tab = open_tab("/")
  play(tab, "RRR")
  expect ask_for_hint(tab) == "Go up, right, then push down."
  expect tab.attribute(css("#board polyline"), "points") == "300,100 300,0 400,0"
  expect drawn(tab, "nudge") == ["5,1"]
  expect tab.attribute(css(".nudge path"), "transform") == "rotate(90)"
  play(tab, "UR")
  expect status(tab) == "Push down."
  play(tab, "L")
  expect status(tab).starts_with("Every push melts") and drawn(tab, "nudge") == []
}

test "a hint in a lost cellar offers the way back" {
  tab = open_tab("/")
  play(tab, "RDRULR")
  expect ask_for_hint(tab) == "There's no way to finish from here. There still was 3 moves ago."
  tab.click("Go back")
  expect move_count(tab) == 3 and ask_for_hint(tab).starts_with("Go ")
}

test "the moves that Go back took can be redone, and its hint returns with them" {
  tab = open_tab("/cellars/1")
  play(tab, "RDRULR")
  ask_for_hint(tab)
  tab.click("Go back")
  expect move_count(tab) == 3
  for _ in 0..3 { tab.press("ctrl+shift+z") }
  expect move_count(tab) == 6 and tab.is_disabled("Redo")
  expect status(tab) == "There's no way to finish from here. There still was 3 moves ago."
  tab.press("ctrl+z")
  expect move_count(tab) == 5 and status(tab).starts_with("Every push melts")
}

test "a hint that arrives after the player has gone another way isn't shown" {
  tab = open_tab("/")
  tab.press("h")
  expect status(tab) == "The foreman is thinking…"
  play(tab, "D")
  await_foreman(tab)
  expect status(tab).starts_with("Every push melts")
}

test "a hint is withdrawn if the player undoes past where it was asked for" {
  tab = open_tab("/")
  play(tab, "RR")
  expect ask_for_hint(tab) == "Push right."
  tab.press("z")
  expect status(tab).starts_with("Every push melts")
}

test "the way back keeps the good moves, even if it's farther than Undo remembers" {
  set_time_limit(2m)
  tab = open_tab("/")
  tab.click("Turn sound off")
  play(tab, "RRRR" + "LR".repeat(500))
  expect ask_for_hint(tab) == "There's no way to finish from here. There still was 1,001 moves ago."
  tab.click("Go back")
  expect move_count(tab) == 3
  tab.click("Undo")
  expect move_count(tab) == 2
}

test "a hint's arrow points the way of the push" {
  (query, angle) = each(
    ("plan=@2a&solution=R", 0),
    ("plan=@%202%20a&solution=D", 90),
    ("plan=a2@&solution=L", 180),
    ("plan=a%202%20@&solution=U", 270),
  )

  tab = open_tab("/shared?{query}&drying=4")
  expect ask_for_hint(tab).starts_with("Push ")
  expect tab.attribute(css(".nudge path"), "transform") == "rotate({angle})"
}

test "a hint knows a cellar on the issued solution, however the player got there" {
  set_time_limit(3m)
  tab = open_tab(big_link())
  play(tab, "RDD")
  expect ask_for_hint(tab) == "Push right."
  tab.click("Restart")
  play(tab, "RL")
  expect ask_for_hint(tab) == "Go down, down, right, then push right."
}

test "the way back ends where the cellar was last on the issued solution, however the player got there" {
  set_time_limit(3m)
  tab = open_tab(big_link())
  play(tab, "RDDRRRRRURD")
  expect ask_for_hint(tab) == "There's no way to finish from here. There still was 3 moves ago."
  tab.click("Go back")
  expect move_count(tab) == 8 and ask_for_hint(tab) == "Push right."
}

test "where the foreman gives up, a hint says to restart, and then knows the way" {
  set_time_limit(3m)
  tab = open_tab(big_link())
  play(tab, "RR")
  expect ask_for_hint(tab) == "The foreman can't tell from here. Restart, and ask again."
  expect not tab.is_visible("Go back")
  tab.click("Restart")
  expect ask_for_hint(tab) == "Go down, down, right, then push right."
}

test "a hint leaves out the solution's pacing, which still counts for par" {
  tab = open_tab("/shared?plan=.@3.a&drying=4&solution={"LR".repeat(613)}RR")
  expect text_of(tab, "#par") == "1228" and ask_for_hint(tab) == "Push right."
  play(tab, "L")
  expect ask_for_hint(tab) == "Go right, then push right."
}

test "a wait stays in the hint for as long as water is drying" {
  tab = open_tab("/shared?plan=.@4~.a&drying=4&solution=LRLRLRLRRRR")
  expect text_of(tab, "#par") == "11"
  expect ask_for_hint(tab) == "Go left, right, left, right, then push right."
}
