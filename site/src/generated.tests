import test_tabs { css, open_blank_tab, open_tab, wait }
import time
import ./play/narration { narrate }
import ./reading { play, text_of }
import ./rules/grid { spell }
import ./rules/helpers { played }
import ./waiting { await_cellar }

with test_tabs

test "a random cellar can be played to the end, and leads on to another with its own address" {
  set_time_limit(2m)
  tab = open_tab("/random/7")
  await_cellar(tab)
  puzzle = generate(7)?.issued() else panic("no cellar was found")
  play(tab, spell(puzzle.solution))
  expect tab.is_visible("Right on par.") and text_of(tab, "#best") == "{puzzle.par()}"
  tab.click("Dig another")
  await_cellar(tab)
  seed = tab.address().strip_prefix("/random/") else panic("the address has no seed")
  expect seed != "7" and text_of(tab, "h1") == "Order no. {seed}" and text_of(tab, "#moves") == "0"
  expect text_of(tab, "#best") == "–"
}

test "everyone gets the same daily cellar, and a new one the next day" {
  set_time_limit(2m)
  (mine, yours) = (open_tab("/daily"), open_tab("/daily", browser: "phone"))
  await_cellar(mine)
  await_cellar(yours)
  expect mine.screen() == yours.screen()
  today = text_of(yours, "#board text, #par")
  wait(24h)
  mine.reload()
  await_cellar(mine)
  expect text_of(mine, "#board text, #par") != today
    and text_of(yours, "#board text, #par") == today
}

test "a daily result is kept for that day alone" {
  set_time_limit(2m)
  tab = open_tab("/daily")
  await_cellar(tab)
  seed = "{time.date(Clock.now())}".replace("-", "").to_int() else panic("the date isn't digits")
  solution = generate(seed)?.solution else panic("no cellar was found")
  play(tab, spell(solution))
  expect text_of(tab, "#best") == "{solution.size}"
  wait(24h)
  tab.reload()
  await_cellar(tab)
  expect text_of(tab, "#best") == "–"
}

// The page runs the generator as Wasm, which the generator's own tests don't.
test "a date or a number gives its pinned cellar, and finds the result that was saved for it" {
  set_time_limit(2m)
  (address, zone, plan, drying_time, best) = each(
    ("/random/7", "UTC", ".#=.#..b ....7.2e .....#4. .=...#.. ##..#@.#", 8, "31"),
    ("/daily", "UTC", "c2.5.... .#...... ....#@.. ##.#=#..", 8, "32"),
    // It's 09:00 UTC on the first of March, and still February in Honolulu.
    ("/daily", "Pacific/Honolulu", "..##..@= ..##..#. ...#.... b2....5.", 9, "33"),
  )

  tab = open_blank_tab()
  tab.set_time_zone(zone)
  tab.store(:local, "scores", `{"best":{"random 7":31,"2027-03-01":32,"2027-02-28":33}}`)
  tab.visit(address)
  await_cellar(tab)
  expect tab.attribute(css("#board"), "aria-label") == narrate(played(plan))
  expect tab.is_visible("Trails last {drying_time} moves") and text_of(tab, "#best") == best
}

test "going back to an earlier random cellar brings back that cellar, and not just its number" {
  set_time_limit(2m)
  tab = open_tab("/random/7")
  await_cellar(tab)
  first = tab.attribute(css("#board"), "aria-label")
  tab.click("Random")
  await_cellar(tab)
  expect tab.attribute(css("#board"), "aria-label") != first
  tab.back()
  await_cellar(tab)
  expect text_of(tab, "h1") == "Order no. 7" and tab.attribute(css("#board"), "aria-label") == first
}

test "in a tab that was left open overnight, Daily leads to the new day's cellar" {
  set_time_limit(2m)
  tab = open_tab("/daily")
  await_cellar(tab)
  wait(24h)
  expect text_of(tab, "h1") == "Mar 1, 2027"
  tab.click("Daily")
  await_cellar(tab)
  expect text_of(tab, "h1") == "Mar 2, 2027"
}
