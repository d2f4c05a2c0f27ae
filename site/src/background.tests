import test_tabs { open_tab, wait }
import ./reading { play, status, text_of }
import ./waiting { await_cellar }

data NoWorkers {}

NoWorkers is Threads {
  fn has_workers(self) -> Bool { false }
}

with test_tabs, Threads = NoWorkers {}

test "with no worker, a hint doesn't tell the player to restart" {
  tab = open_tab("/")
  play(tab, "D")
  tab.click("Hint")
  wait(1s)
  expect status(tab) == "Go up, right, then push right."
}

test "with no worker, the workshop still tries the plan" {
  tab = open_tab("/workshop")
  wait(1s)
  expect status(tab) == "The foreman solved it in 12 moves."
}

test "with no worker, a generated cellar isn't said not to exist, and can be asked for again" {
  set_time_limit(2m)
  tab = open_tab(each("/daily", "/random/7"))
  wait(1s)
  expect text_of(tab, "h1") == "The foreman can't be reached"
  Threads.has_workers.answer_next(true)
  tab.click("Try again")
  await_cellar(tab)
}
