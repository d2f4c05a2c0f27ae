import test_tabs { open_tab }
import ./reading { drawn }

with test_tabs

test "a cellar is drawn as its plan says" {
  tab = open_tab("/cellars/6")
  expect drawn(tab, "porter") == ["1,4"]
  expect drawn(tab, "block") == ["2,2 3", "4,2 1"]
  expect drawn(tab, "shelf") == ["5,2 ≤2"]
  expect drawn(tab, "bay") == ["6,2 1"]
  expect drawn(tab, "splash") == []
}

test "a spill is drawn with the moves that it has left" {
  tab = open_tab("/cellars/3")
  expect drawn(tab, "splash") == ["4,2", "5,2", "6,2", "7,2"]
  expect drawn(tab, "countdown") == ["4,2 6", "5,2 6", "6,2 6", "7,2 6"]
}

test "nothing that's clicked or typed at random breaks the page" {
  set_time_limit(3m)
  tab = open_tab(each("/", "/cellars/7", "/workshop"))
  tab.run_random_steps(80)
}
