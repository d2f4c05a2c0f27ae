import test_tabs { BrowserTab, becomes_true, css, open_blank_tab, open_tab, wait }
import ./reading { play }

with test_tabs

fn settled_screen(tab: BrowserTab) -> Text {
  wait(1s)
  expect becomes_true(1m, () => not tab.is_visible("One moment"))
  tab.screen()
}

test "a link in the top bar leads where its address does now, even from its own screen" {
  set_time_limit(2m)
  address = each("/", "/cellars", "/daily", "/workshop")
  tab = open_tab(address)
  _ = settled_screen(tab)

  // Meanwhile, the first cellar is solved and the day changes.
  other = open_tab("/cellars/1")
  play(other, "RRRURD")
  wait(24h)
  other.visit(address)
  tab.click(css("header a[href='{address}']"))
  expect settled_screen(tab) == settled_screen(other)
}

fn open_on_touch_screen(address: Str) -> BrowserTab {
  tab = open_blank_tab()
  tab.add_touch_screen()
  tab.visit(address)
  _ = settled_screen(tab)
  tab
}

// Nothing scrolls sideways, and each link and button in the top bar is whole and in the window.
fn expect_to_fit(tab: BrowserTab, width: Int, height: Int) {
  tab.resize(width, height)
  controls = css("header a, header button")
  boxes = tab.bounding_boxes(controls)
  are_inside = boxes.all(box => box.x >= 0.0 and box.x + box.width <= F64(width))
  expect (width, boxes.size, are_inside) == (width, 7, true)
  expect (width, tab.overflows_horizontally(controls)) == (width, false)
  expect (width, tab.overflows_horizontally(css("html"))) == (width, false)
}

test "the top bar fits a narrow phone, and no screen scrolls sideways" {
  set_time_limit(2m)
  tab = open_on_touch_screen(each("/", "/cellars", "/cellars/14", "/daily", "/workshop"))
  expect_to_fit(tab, 320, 568)
  expect_to_fit(tab, 360, 640)
}
