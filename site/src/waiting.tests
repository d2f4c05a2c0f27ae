// How the page tests wait for work that's done on another thread.
import test_tabs { BrowserTab, becomes_true }
import ./reading { status }

// The first shows during a hint, and the second while the workshop inspects a draft.
const foreman_at_work: List<Text> = ["The foreman is thinking…", "The foreman is trying it…"]

pub fn await_foreman(tab: BrowserTab) {
  expect becomes_true(30s, () => not foreman_at_work.any(notice => tab.is_visible(notice)))
}

// Returns what the foreman says.
pub fn ask_for_hint(tab: BrowserTab) -> ignorable Text {
  tab.click("Hint")
  await_foreman(tab)
  status(tab)
}

// A daily or a random cellar has to be dug before it can be played.
pub fn await_cellar(tab: BrowserTab) {
  expect becomes_true(1m, () => tab.is_visible("Delivery note"))
}
