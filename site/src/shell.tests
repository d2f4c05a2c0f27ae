import test_tabs { BrowserTab, css, open_blank_tab, open_tab, wait }
import ./reading { play }
import ./waiting { ask_for_hint, await_cellar, await_foreman }

with test_tabs

fn settled_screen(tab: BrowserTab) -> Text {
  wait(1s)
  if tab.address() == "/daily" { await_cellar(tab) }
  tab.screen()
}

test "a link in the top bar leads where its address does now, even from its own screen" {
  set_time_limit(2m)
  address = each("/", "/cellars", "/daily", "/workshop")
  tab = open_tab(address)
  _ = settled_screen(tab)

  // Meanwhile, the first cellar is solved and the day changes.
  other = open_tab("/cellars/1")
  play(other, "RRRURD")
  wait(24h)
  other.visit(address)
  tab.click(css("header a[href='{address}']"))
  expect settled_screen(tab) == settled_screen(other)
}

// Nothing scrolls sideways, and each link and button in the top bar is whole and in the window.
fn expect_no_overhang(tab: BrowserTab, width: Int, height: Int) {
  tab.resize(width, height)
  controls = css("header a, header button")
  boxes = tab.bounding_boxes(controls)
  are_inside = boxes.all(box => box.x >= 0.0 and box.x + box.width <= F64(width))
  expect (width, boxes.size, are_inside) == (width, 7, true)
  expect (width, tab.overflows_horizontally(controls)) == (width, false)
  expect (width, tab.overflows_horizontally(css("html"))) == (width, false)
}

test "the top bar fits a narrow phone, and no screen scrolls sideways" {
  set_time_limit(2m)
  tab = open_blank_tab()
  if each(true, false) { tab.add_touch_screen() }
  tab.visit(each("/", "/cellars", "/cellars/14", "/cellars/20", "/daily", "/workshop"))
  _ = settled_screen(tab)
  for (width, height) in [(320, 568), (340, 640), (360, 640)] {
    expect_no_overhang(tab, width, height)
  }
}

// The narrowest phones, and each side of every width at which the layout changes.
const widths: List<Int> = [
  320, 332, 340, 351, 352, 360, 375, 414, 480, 559, 560, 568, 639, 640, 832, 833, 960, 961,
]

type Screen = cellar | directory | workshop | trial | help | replay | win | way_back | lost | locked

fn open_screen(screen: Screen, tab: BrowserTab) {
  widest = "/shared?plan=@2a.......&drying=12&name={"W".repeat(40)}&solution=R"
  tab.visit(match screen {
    :directory => "/cellars"
    :workshop | :trial | :replay | :help => widest
    :cellar | :win | :way_back => "/cellars/1"
    :lost => "/attic"
    :locked => "/shared"
  })

  if screen is :workshop | :trial { tab.click("Edit a copy") }
  if screen == :trial { tab.click("Try it") }
  if screen == :help { tab.click("How to play") }
  if screen == :replay { tab.click("Solution") }
  if screen == :win { play(tab, "RRRURD") }
  if screen == :way_back {
    play(tab, "RRRR")
    ask_for_hint(tab)
  }

  await_foreman(tab)
}

test "from 320 pixels up, every screen fits, upright or sideways, with a mouse or a finger" {
  set_time_limit(2m)
  (screen, has_touch) = (Screen.all[each(0..Screen.all.size)], each(true, false))
  tab = open_blank_tab()
  if has_touch { tab.add_touch_screen() }
  tab.set_reduced_motion(true)
  open_screen(screen, tab)
  for width in widths {
    for height in [320, 800] {
      expect_no_overhang(tab, width, height)
      expect (width, tab.count(css("dialog")) > 0 and tab.overflows_horizontally(css("dialog")))
        == (width, false)
    }
  }
}

test "the narrowest phone has a top bar of two rows, and room for the longest counts" {
  tab = open_blank_tab()
  tab.add_touch_screen()
  pacing = "LR".repeat(each(613, 6000))
  tab.store(:local, "scores", `{"best":{".@3.a 4":` + "{pacing.size}}}")
  tab.store(:local, "unfinished/.@3.a 4", pacing)
  tab.visit("/shared?plan=.@3.a&drying=4#{pacing}RR")
  play(tab, "RR")
  expect tab.texts(css(".docket dd")) == [2, 2, 0].map(more => "{pacing.size + more}")
  expect_no_overhang(tab, 320, 568)
  expect tab.bounding_box("How to play").y < tab.bounding_box(css("header .name img")).y
}
