import test_tabs { BrowserTab, becomes_true, css, open_tab, wait }
import ./reading { play }

with test_tabs

fn settled_screen(tab: BrowserTab) -> Text {
  wait(1s)
  expect becomes_true(1m, () => not tab.is_visible("One moment"))
  tab.screen()
}

test "a link in the top bar leads where its address does now, even from its own screen" {
  set_time_limit(2m)
  address = each("/", "/cellars", "/daily", "/workshop")
  tab = open_tab(address)
  _ = settled_screen(tab)

  // Meanwhile, the first cellar is solved and the day changes.
  other = open_tab("/cellars/1")
  play(other, "RRRURD")
  wait(24h)
  other.visit(address)
  tab.click(css("header a[href='{address}']"))
  expect settled_screen(tab) == settled_screen(other)
}
