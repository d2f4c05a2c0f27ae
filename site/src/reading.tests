// What the page tests share: playing moves, and reading back what's drawn.
import test_tabs { BrowserTab, css }
import ./rules/helpers { moves_of }

// Each thing of a class, as "column,row" followed by its text, in reading order.
pub fn drawn(tab: BrowserTab, class: Str) -> List<Text> {
  total = tab.count(css("#board .{class}"))
  var found = List<Text>()
  for y in 0..10 {
    for x in 0..10 {
      still = "#board .{class}[transform='translate({x * 100} {y * 100})']"
      moving = "#board .{class}[style*='translate({x * 100}px, {y * 100}px)']"
      for text in tab.texts(css("{still}, {moving}")) { found.push("{x},{y} {text}".trim()) }
      if found.size == total { return found }
    }
  }

  panic("a {class} is drawn off the squares")
}

// Presses the arrow keys for some moves, such as "RRU".
pub fn play(tab: BrowserTab, letters: Str) {
  for direction in moves_of(letters) { tab.press(direction.name) }
}

pub fn text_of(tab: BrowserTab, selector: Str) -> Text { tab.texts(css(selector)).join(" | ") }
pub fn status(tab: BrowserTab) -> Text { text_of(tab, ".message p") }
pub fn move_count(tab: BrowserTab) -> Int? { text_of(tab, "#moves").to_int() }

// Puts the pointer near a square's top left corner, where a slip in the scaling would show.
pub fn point_at_square(tab: BrowserTab, x: Int, y: Int) {
  tab.point_at(css("#board"), F64(x * 100 - 44), F64(y * 100 - 44))
}

pub fn click_square(tab: BrowserTab, x: Int, y: Int) {
  point_at_square(tab, x, y)
  tab.pointer_down()
  tab.pointer_up()
}
