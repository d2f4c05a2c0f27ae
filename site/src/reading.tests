// What the page tests share: playing moves, and reading back what's drawn.
import test_tabs { BrowserTab, css }
import ./rules/helpers { moves_of }

// Each thing of a class, as "column,row" followed by its text, in reading order.
pub fn drawn(tab: BrowserTab, class: Str) -> List<Text> {
  total = tab.count(css("#board .{class}"))
  var found = List<Text>()
  for y in 0..10 {
    for x in 0..10 {
      still = "#board .{class}[transform='translate({x * 100} {y * 100})']"
      moving = "#board .{class}[style*='translate({x * 100}px, {y * 100}px)']"
      for text in tab.texts(css("{still}, {moving}")) { found.push("{x},{y} {text}".trim()) }
      if found.size == total { return found }
    }
  }

  panic("a {class} is drawn off the squares")
}

// Presses the arrow keys for some moves, such as "RRU".
pub fn play(tab: BrowserTab, letters: Str) {
  for direction in moves_of(letters) { tab.press(direction.name) }
}

pub fn text_of(tab: BrowserTab, selector: Str) -> Text { tab.texts(css(selector)).join(" | ") }
pub fn status(tab: BrowserTab) -> Text { text_of(tab, ".message p") }
pub fn move_count(tab: BrowserTab) -> Int? { text_of(tab, "#moves").to_int() }
