// Reads the picture back, so that a test can compare what's drawn with what should be.
import test_tabs { BrowserTab, css }

// Each thing of a class, as "column,row" followed by its text, in reading order.
pub fn drawn(tab: BrowserTab, class: Str) -> List<Text> {
  total = tab.count(css("#board .{class}"))
  var found = List<Text>()
  for y in 0..10 {
    for x in 0..10 {
      still = "#board .{class}[transform='translate({x * 100} {y * 100})']"
      moving = "#board .{class}[style*='translate({x * 100}px, {y * 100}px)']"
      for text in tab.texts(css("{still}, {moving}")) { found.push("{x},{y} {text}".trim()) }
      if found.size == total { return found }
    }
  }

  panic("a {class} is drawn off the squares")
}
