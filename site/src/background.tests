import test_tabs { open_tab, wait }
import ./reading { play, status, text_of }

data NoWorkers {}

NoWorkers is Threads {
  fn has_workers(self) -> Bool { false }
}

test "with no worker, a hint doesn't tell the player to restart"
    with test_tabs, Threads = NoWorkers {} {
  tab = open_tab("/")
  play(tab, "D")
  tab.click("Hint")
  wait(1s)
  expect status(tab) == "Go up, right, then push right."
}

test "with no worker, the daily cellar isn't said not to exist"
    with test_tabs, Threads = NoWorkers {} {
  tab = open_tab("/daily")
  wait(1s)
  expect text_of(tab, "h1") == "The foreman can't be reached"
}
