import test_tabs { css, open_tab, wait }
import ./reading { move_count, play, text_of }

test "the help acts out each rule, and the keys work again once it's closed" with test_tabs {
  tab = open_tab("/")
  tab.click("How to play")
  expect text_of(tab, "figure .block") == "4 | 4 | 1 | 3 | 5 | 4 | 5"
  wait(2500ms)
  expect text_of(tab, "figure .block") == "2 | 3 | 2 | 3 | 2 | 4"
  wait(1s)
  expect tab.count(css("figure .delivered")) == 1
  play(tab, "R")
  tab.click("Close")
  play(tab, "R")
  expect move_count(tab) == 1
}

test "the porter cheers in a lesson only once he has delivered a block" with test_tabs {
  tab = open_tab("/")
  tab.click("How to play")
  wait(500ms)

  // The first lesson takes five seconds and delivers after three. The longest takes six.
  for second in 0..12 {
    cheers = if second % 5 >= 3 { 1 } else { 0 }
    expect tab.count(css("figure:first-child .cheering")) == cheers
    expect tab.count(css("figure .cheering")) == cheers
    wait(1s)
  }
}

test "the help tells how to make, try and send a cellar" with test_tabs {
  tab = open_tab("/workshop")
  tab.click("How to play")
  expect text_of(tab, ".making").contains(
    each("Edit a copy", "Try it", "your solution", "shortest walk", "link", "whichever tab", "keys")
  )
}
