import test_tabs { open_tab }
import ./reading { drawn }

with test_tabs

test "a cellar is drawn as its plan says" {
  tab = open_tab("/cellars/6")
  expect drawn(tab, "porter") == ["0,3"]
  expect drawn(tab, "block") == ["1,1 3", "3,1 1"]
  expect drawn(tab, "shelf") == ["4,1 ≤2"]
  expect drawn(tab, "bay") == ["5,1 1"]
  expect drawn(tab, "splash") == []
}

test "a spill is drawn with the moves that it has left" {
  tab = open_tab("/cellars/3")
  expect drawn(tab, "splash") == ["3,1", "4,1", "5,1", "6,1"]
  expect drawn(tab, "countdown") == ["3,1 6", "4,1 6", "5,1 6", "6,1 6"]
}

test "nothing that's clicked or typed at random breaks the page" {
  set_time_limit(3m)
  tab = open_tab(each("/", "/cellars/7", "/workshop"))
  tab.run_random_steps(80)
}
