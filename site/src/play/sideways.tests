// Playing on a phone that's held sideways.
import test_tabs { BoundingBox, BrowserTab, becomes_true, css, open_tab }
import ../reading { play, status }

with test_tabs

const phones: List<(Int, Int)> = [(800, 360), (844, 390), (667, 375)]

const essentials: List<Text> = [
  css("#board"), css(".message"), css("#moves"), css("#par"), "Undo", "Restart", "Hint",
]

fn is_inside(inner: BoundingBox, outer: BoundingBox) -> Bool {
  outer.x <= inner.x
    and inner.x + inner.width <= outer.x + outer.width
    and outer.y <= inner.y
    and inner.y + inner.height <= outer.y + outer.height
}

// On each phone, all of the targets are in the window, and none covers another.
fn expect_to_fit(tab: BrowserTab, targets: [Text]) {
  for (width, height) in phones {
    tab.resize(width, height)
    window = BoundingBox { x: 0.0, y: 0.0, width: F64(width), height: F64(height) }
    boxes = targets.map(target => tab.bounding_box(target))
    for i, box in boxes {
      expect (targets[i], is_inside(box, window)) == (targets[i], true)
      expect (targets[i], boxes[..i].find_where(other => other.overlaps(box))) == (targets[i], none)
    }
  }
}

fn ask_for_hint(tab: BrowserTab) {
  tab.press("h")
  expect becomes_true(30s, () => status(tab) != "The foreman is thinking…")
}

fn link(rows: [Text], solution: Str) -> Text {
  "/shared?plan={rows.join("%20").replace("#", "%23")}&drying=4&solution={solution}"
}

test "a cellar and its controls show without scrolling, before and after a hint" {
  ten_by_ten = link(["@3.a......"] + List.filled(9, ".".repeat(10)), "RR")
  tab = open_tab(each("/cellars/14", "/cellars/20", ten_by_ten))
  expect_to_fit(tab, essentials)
  ask_for_hint(tab)
  expect_to_fit(tab, essentials)
}

test "so does the reason that a move was refused" {
  tab = open_tab("/cellars/14")
  play(tab, "R")
  expect status(tab) == "There's no way through there."
  expect_to_fit(tab, essentials)
}
