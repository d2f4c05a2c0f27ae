import test_tabs { BrowserTab, becomes_true, css, open_tab, wait }
import ./reading { move_count, play, text_of }

with test_tabs

fn heading(tab: BrowserTab) -> Text {
  expect becomes_true(1m, () => not tab.is_visible("One moment"))
  text_of(tab, "hgroup")
}

test "a link in the top bar leads where its address does now, even from its own screen" {
  set_time_limit(2m)
  address = each("/", "/cellars", "/daily", "/workshop")
  tab = open_tab(address)
  _ = heading(tab)

  // Meanwhile, the first cellar is solved and the day changes.
  other = open_tab("/cellars/1")
  play(other, "RRRURD")
  wait(24h)
  other.visit(address)
  tab.click(css("header a[href='{address}']"))
  expect heading(tab) == heading(other) and move_count(tab) == move_count(other)
}
