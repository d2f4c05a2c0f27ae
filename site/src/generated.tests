import test_tabs { BrowserTab, becomes_true, open_tab, wait }
import time
import ./reading { play, text_of }
import ./rules/grid { spell }

with test_tabs

fn await_cellar(tab: BrowserTab) {
  expect becomes_true(1m, () => tab.is_visible("Delivery note"))
}

test "a random cellar can be played to the end, and leads on to another with its own address" {
  set_time_limit(2m)
  tab = open_tab("/random/7")
  await_cellar(tab)
  puzzle = generate(7)?.issued() else panic("no cellar was found")
  play(tab, spell(puzzle.solution))
  expect tab.is_visible("Right on par.") and text_of(tab, "#best") == "{puzzle.par()}"
  tab.click("Dig another")
  await_cellar(tab)
  seed = tab.address().strip_prefix("/random/") else panic("the address has no seed")
  expect seed != "7" and text_of(tab, "h1") == "Order no. {seed}" and text_of(tab, "#moves") == "0"
  expect text_of(tab, "#best") == "–"
}

test "everyone gets the same daily cellar, and a new one the next day" {
  set_time_limit(2m)
  (mine, yours) = (open_tab("/daily"), open_tab("/daily", browser: "phone"))
  await_cellar(mine)
  await_cellar(yours)
  expect mine.screen() == yours.screen()
  today = text_of(yours, "#board text, #par")
  wait(24h)
  mine.reload()
  await_cellar(mine)
  expect text_of(mine, "#board text, #par") != today
    and text_of(yours, "#board text, #par") == today
}

test "a daily result is kept for that day alone" {
  set_time_limit(2m)
  tab = open_tab("/daily")
  await_cellar(tab)
  seed = "{time.date(Clock.now())}".replace("-", "").to_int() else panic("the date isn't digits")
  solution = generate(seed)?.solution else panic("no cellar was found")
  play(tab, spell(solution))
  expect text_of(tab, "#best") == "{solution.size}"
  wait(24h)
  tab.reload()
  await_cellar(tab)
  expect text_of(tab, "#best") == "–"
}
