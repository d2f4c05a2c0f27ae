import test_tabs { css, open_blank_tab, open_tab, wait }
import ../reading { click_square, drawn, move_count, status }

with test_tabs

test "a click walks to a square without pushing, and pushes a block that's beside the porter" {
  tab = open_tab("/")
  click_square(tab, 4, 2)
  wait(1s)
  expect drawn(tab, "porter") == ["4,2"] and drawn(tab, "block") == ["3,2 5"]
  expect move_count(tab) == 5
  click_square(tab, 3, 2)
  expect drawn(tab, "block") == ["2,2 4"]
}

test "a click on a distant block or on a wall only explains itself" {
  tab = open_tab("/")
  click_square(tab, 3, 2)
  expect status(tab) == "Stand beside a block to push it."
  click_square(tab, 7, 1)
  expect status(tab) == "You can't walk there." and move_count(tab) == 0
}

test "a walk ends as soon as the player does something else" {
  (key, moves) = each(("z", 0), ("r", 0), ("up", 2))
  tab = open_tab("/")
  click_square(tab, 7, 3)
  tab.press(key)
  wait(2s)
  expect move_count(tab) == moves
}

test "a swipe is one move, unless it's interrupted" {
  tab = open_blank_tab()
  tab.add_touch_screen()
  tab.visit("/")
  tab.finger_down(css("#board"), 100.0, 100.0)
  tab.finger_move(css("#board"), 400.0, 120.0)
  tab.cancel_touch()
  expect move_count(tab) == 0
  tab.finger_down(css("#board"), 100.0, 100.0)
  tab.finger_move(css("#board"), 130.0, 300.0)
  tab.finger_up()
  expect drawn(tab, "porter") == ["1,3"]
}

test "the arrow buttons move the porter" {
  tab = open_tab("/")
  for name in ["right", "down", "left", "up", "right"] { tab.click("Move {name}") }
  expect drawn(tab, "porter") == ["2,2"] and move_count(tab) == 5
}

test "a drag goes the way that it mostly points" {
  tab = open_tab("/")
  for (x, y, square) in [
    (450.0, 170.0, "2,2"), (280.0, 20.0, "2,1"), (320.0, 280.0, "2,2"), (150.0, 130.0, "1,2"),
  ] {
    tab.point_at(css("#board"), 300.0, 150.0)
    tab.pointer_down()
    tab.point_at(css("#board"), x, y)
    tab.pointer_up()
    expect drawn(tab, "porter") == [square]
  }
}
