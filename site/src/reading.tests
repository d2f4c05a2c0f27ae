// What the page tests share: playing moves, and reading back what's drawn. In all of their
// helpers a square is a column and a row, counted from 1, as the page names it.
import test_tabs { BrowserTab, css }
import ./rules/helpers { moves_of }

// Where a square is in the picture.
fn center_of(column: Int, row: Int) -> (Int, Int) { ((column - 1) * 100, (row - 1) * 100) }

// Each thing of a class, as "column,row" followed by its text, in reading order.
pub fn drawn(tab: BrowserTab, class: Str) -> List<Text> {
  total = tab.count(css("#board .{class}"))
  var found = List<Text>()
  for row in 1..=10 {
    for column in 1..=10 {
      (x, y) = center_of(column, row)
      still = "#board .{class}[transform='translate({x} {y})']"
      moving = "#board .{class}[style*='translate({x}px, {y}px)']"
      for text in tab.texts(css("{still}, {moving}")) { found.push("{column},{row} {text}".trim()) }
      if found.size == total { return found }
    }
  }

  panic("a {class} is drawn off the squares")
}

// Presses the arrow keys for some moves, such as "RRU".
pub fn play(tab: BrowserTab, letters: Str) {
  for direction in moves_of(letters) { tab.press(direction.name) }
}

pub fn text_of(tab: BrowserTab, selector: Str) -> Text { tab.texts(css(selector)).join(" | ") }
pub fn status(tab: BrowserTab) -> Text { text_of(tab, ".message p") }
pub fn move_count(tab: BrowserTab) -> Int? { text_of(tab, "#moves").to_int() }

// Clicks near a square's top left corner, where a slip in the scaling would show.
pub fn click_square(tab: BrowserTab, column: Int, row: Int) {
  (x, y) = center_of(column, row)
  tab.point_at(css("#board"), F64(x - 44), F64(y - 44))
  tab.pointer_down()
  tab.pointer_up()
}
