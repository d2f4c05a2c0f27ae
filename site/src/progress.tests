import test_tabs { css, open_tab }
import ./reading { move_count, play, status, text_of }

with test_tabs

test "a win is scored, and only a better one replaces it" {
  tab = open_tab("/")
  expect text_of(tab, "#best") == "–" and tab.count(css(".victory")) == 0
  play(tab, "DURRRURD")
  expect status(tab) == "Delivered in 8 moves!" and tab.is_visible("It can be done in 2 fewer.")
  expect tab.count(css(".victory .earned")) == 2 and text_of(tab, "#best") == "8"
  tab.click("Restart")
  play(tab, "RRRURD")
  expect tab.count(css(".victory .earned")) == 3 and text_of(tab, "#best") == "6"
  tab.click("Restart")
  play(tab, "DUDURRRURD")
  expect tab.count(css(".victory .earned")) == 1 and text_of(tab, "#best") == "6"
}

test "the page reopens at the first unsolved cellar, and the list adds up two tabs' stars" {
  first = open_tab("/cellars/1")
  second = open_tab("/cellars/3")
  play(first, "DURRRURD")
  play(second, "UURR")
  first.visit("/")
  expect text_of(first, "h1") == "The long way round"
  first.click("Cellars")
  expect text_of(first, "hgroup p") == "2 of 20 delivered · 5 of 60 stars"
  expect [1, 2, 3].map(n => first.count(css("a[href='/cellars/{n}'] .earned"))) == [2, 0, 3]
  expect text_of(first, ".next strong") == "2. The long way round"
}

test "all twenty cellars can be played through with the keyboard alone" {
  set_time_limit(2m)
  tab = open_tab("/")

  // Without sound this can stay in the simulated browser, which is much quicker.
  tab.click("Turn sound off")
  for level in levels {
    expect text_of(tab, "h1") == level.name and move_count(tab) == 0
    play(tab, level.solution)
    expect tab.is_visible("Right on par.")
    tab.press("enter")
  }

  expect text_of(tab, "hgroup p") == "20 of 20 delivered · 60 of 60 stars"
}

test "a win leaves the saved results of other cellars as they were" {
  tab = open_tab("/")
  tab.store(:local, "scores", `{"best":{"First delivery":9,"Tandem":40,"random 7":30}}`)
  tab.visit("/cellars/1")
  expect text_of(tab, "#best") == "9"
  play(tab, "RRRURD")
  expect tab.stored(:local, "scores") == `{"best":{"First delivery":6,"Tandem":40,"random 7":30}}`
}

test "saved scores that can't be read don't stop the game" {
  tab = open_tab("/")
  tab.store(:local, "scores", "slush")
  tab.reload()
  play(tab, "RRRURD")
  expect text_of(tab, "#best") == "6"
}

test "a half-played cellar is still there after a look at another screen, or a reload" {
  tab = open_tab("/cellars/2")
  play(tab, "URD")
  tab.click("Cellars")
  tab.back()
  expect move_count(tab) == 3
  play(tab, "L")
  tab.reload()
  play(tab, "DRRDRU")
  expect tab.is_visible("Right on par.")
}

test "each cellar keeps its own moves, and a finished one keeps none" {
  (first, second) = (open_tab("/"), open_tab("/cellars/3"))
  play(first, "RR")
  play(second, "U")
  first.visit("/cellars/3")
  second.visit("/cellars/1")
  expect move_count(first) == 1 and move_count(second) == 2
  play(second, "RURD")
  expect second.stored_keys(:local) == ["scores", "unfinished/Somebody spilled"]
}

test "saved moves that can't be read, are refused or finish the cellar leave it at its start" {
  tab = open_tab("/cellars")
  tab.store(:local, "unfinished/First delivery", each("slush", "RRLLL", "RRRURD"))
  tab.visit("/")
  expect move_count(tab) == 0 and tab.is_disabled("Undo") and text_of(tab, "#best") == "–"
}
