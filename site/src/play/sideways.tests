// Playing on a phone that's held sideways.
import test_tabs { BoundingBox, BrowserTab, css, open_tab }
import ../reading { play, status }
import ../rules/campaign { levels }
import ../waiting { ask_for_hint }

with test_tabs

const phones: List<(Int, Int)> = [(800, 360), (844, 390), (667, 375)]

const essentials: List<Text> = [
  css("#board"), css(".message p"), css("#moves"), css("#par"), "Undo", "Restart", "Hint",
]

fn is_inside(inner: BoundingBox, outer: BoundingBox) -> Bool {
  outer.x <= inner.x
    and inner.x + inner.width <= outer.x + outer.width
    and outer.y <= inner.y
    and inner.y + inner.height <= outer.y + outer.height
}

// On each phone, all of the targets are in the window, none covers another, and the squares are at
// least `least_square` pixels wide.
fn expect_in_view(tab: BrowserTab, targets: [Text], least_square: F64 = 0.0) {
  for (width, height) in phones {
    tab.resize(width, height)
    window = BoundingBox { x: 0.0, y: 0.0, width: F64(width), height: F64(height) }
    boxes = targets.map(target => tab.bounding_box(target))
    for i, box in boxes {
      expect (targets[i], is_inside(box, window)) == (targets[i], true)
      expect (targets[i], boxes[..i].find_where(other => other.overlaps(box))) == (targets[i], none)
    }

    // A stage cuts off whatever sticks out of it.
    picture = if tab.is_visible(css("#replay")) { "#replay" } else { "#board" }
    stage = tab.bounding_box(css(".stage:has({picture})"))
    squares = tab.bounding_boxes(css("{picture} .stone"))
    expect squares.all(square => is_inside(square, stage) and square.width >= least_square)
    expect not tab.overflows_horizontally(css("html"))
  }
}

fn link(rows: [Text], solution: Str) -> Text {
  "/shared?plan={rows.join("%20").replace("#", "%23")}&drying=4&solution={solution}"
}

test "a cellar and its controls show without scrolling, before and after a hint" {
  set_time_limit(2m)
  ten_by_ten = link(["@3.a......"] + List.filled(9, ".".repeat(10)), "RR")
  tab = open_tab(each("/cellars/14", "/cellars/20", ten_by_ten))
  expect_in_view(tab, essentials)
  ask_for_hint(tab)
  expect_in_view(tab, essentials)
}

test "the reason that a move was refused shows without scrolling" {
  tab = open_tab("/cellars/14")
  play(tab, "R")
  expect status(tab) == "There's no way through there."
  expect_in_view(tab, essentials)
}

fn expect_in_view_throughout(tab: BrowserTab, solution: Str, least_square: F64) {
  // Otherwise the panel would be measured as it drops in.
  tab.set_reduced_motion(true)
  expect_in_view(tab, essentials, least_square: least_square)
  ask_for_hint(tab)
  expect_in_view(tab, essentials, least_square: least_square)
  expect_whole_status(tab)

  tab.click("Solution")
  controls: List<Text> = ["Close", "Previous move", "Next move", "Move", css(".position")]
  expect_in_view(
    tab,
    [css("#replay"), css(".controls .primary")] + controls,
    least_square: least_square,
  )
  expect_in_view(tab, [css("dialog")])
  tab.click("Close")

  play(tab, solution)
  expect_in_view(tab, essentials + [css(".victory")], least_square: least_square)
  expect not tab.overflows_horizontally(css(".victory"))
}

fn expect_whole_status(tab: BrowserTab) {
  for (width, height) in phones {
    tab.resize(width, height)
    expect is_inside(tab.bounding_box(css(".message p")), tab.bounding_box(css(".message")))
  }
}

test "every numbered cellar fits from its start to its win, with squares of 32 pixels" {
  set_time_limit(2m)
  index = each(0..levels.size)
  expect_in_view_throughout(open_tab("/cellars/{index + 1}"), levels[index].solution, 32.0)
}

test "a linked cellar fits to its win if it's widest, tallest, has many bays or has a long way to go" {
  set_time_limit(2m)
  (wall, aisle) = ("#".repeat(9), ".".repeat(10))
  bends: List<Text> = ["{wall}.", aisle, ".{wall}"]
  there_and_back = "{"R".repeat(9)}DD{"L".repeat(9)}DD"
  cellars: List<(List<Text>, Text)> = [
    (["@2a......."], "R"),
    (["@", "2", "a"] + List.filled(7, "."), "D"),
    (["@2a......."] + List.filled(9, ".2a......."), "R" + "LDR".repeat(9)),
    (
      ["@........."] + bends + [aisle] + bends + ["........2a", "{wall}#"],
      there_and_back.repeat(2) + "R".repeat(8),
    ),
  ]

  (rows, solution) = cellars[each(0..cellars.size)]
  expect_in_view_throughout(open_tab(link(rows, solution)), solution, 0.0)
}

test "a hint that's too long to show doesn't push the controls away" {
  // The solution walks over every free square but the last row's.
  rows: List<Text> = ["@........."] + List.filled(8, ".".repeat(10)) + [".......a2."]
  (there, back) = ("R".repeat(9) + "D", "L".repeat(9) + "D")
  tab = open_tab(link(rows, (there + back).repeat(4) + there + "L"))
  ask_for_hint(tab)
  expect status(tab).count(",") == 90
  expect_in_view(tab, [css("#board"), css(".message"), css("#moves"), "Undo", "Restart", "Hint"])
}

test "the way back from a lost cellar fits, and so does every other control" {
  tab = open_tab("/")
  play(tab, "RDRULR")
  ask_for_hint(tab)
  others: List<Text> = [
    "Go back", "Redo", "Solution", "Move up", "Move down", "Move left", "Move right", "Cellars",
    "Edit a copy", "Daily", "Random", "Workshop", "Turn sound off", "How to play", css("h1"),
    css(".docket li"),
  ]

  expect_in_view(tab, essentials + others)
  expect_whole_status(tab)
}

test "a trial fits from its start to its win, and so does the way back" {
  set_time_limit(2m)
  tab = open_tab("/workshop")
  tab.set_reduced_motion(true)
  tab.type("Height", each("4", "10"))
  tab.click("Try it")
  controls: List<Text> = [
    css("#board"),
    css(".message p"),
    css("#moves"),
    "Undo",
    "Redo",
    "Restart",
    "Move left",
    "Back to the workshop",
  ]

  expect_in_view(tab, controls)
  expect not tab.overflows_horizontally(css(".more-tools"))
  play(tab, "LLULLLDRRRRR")
  expect_in_view(tab, controls + [css(".victory")])
  tab.resize(340, 640)
  expect not tab.overflows_horizontally(css("html"))
}

test "a cellar with the widest or the tallest name fits from its start to its win" {
  set_time_limit(2m)
  name = each("W".repeat(40), "a%0A".repeat(20))
  tab = open_tab(link(["@3.a", ".2a.", ".2a."], "RRLLDRLDR") + "&name={name}")
  expect_in_view_throughout(tab, "RRLLDRLDR", 32.0)
  tab.resize(340, 640)
  expect not tab.overflows_horizontally(css("html"))
}

const arrows: List<Text> = ["Move left", "Move up", "Move down", "Move right"]

// The controls stand side by side in this order. Returns the box round them all.
fn expect_row(tab: BrowserTab, controls: [Text]) -> BoundingBox {
  boxes = controls.map(control => tab.bounding_box(control))
  for i in 1..boxes.size {
    expect boxes[i].y == boxes[0].y and boxes[i].x >= boxes[i - 1].x + boxes[i - 1].width
  }

  last = boxes[boxes.size - 1]
  BoundingBox { ..boxes[0], width: last.x + last.width - boxes[0].x }
}

// Whether one box is under the other, and has the same left and right edges, to the pixel.
fn is_squarely_under(lower: BoundingBox, upper: BoundingBox) -> Bool {
  lower.y >= upper.y + upper.height
    and (lower.x - upper.x).abs() < 0.5
    and (lower.width - upper.width).abs() < 0.5
}

test "the tools are in one row, with the arrows and then Edit a copy below" {
  tab = open_tab("/cellars/14")
  tab.resize(800, 360)
  tools = expect_row(tab, ["Undo", "Redo", "Restart", "Hint", "Solution"])
  expect is_squarely_under(expect_row(tab, arrows + ["Edit a copy"]), tools)
  expect is_squarely_under(tab.bounding_box("Edit a copy"), expect_row(tab, ["Hint", "Solution"]))
}

test "in a trial, the way back stands in for Hint and Solution, and the arrows take a whole row" {
  tab = open_tab("/cellars/14")
  tab.resize(800, 360)
  help = expect_row(tab, ["Hint", "Solution"])
  tab.click("Edit a copy")
  tab.click("Try it")
  way_back = tab.bounding_box("Back to the workshop")
  expect way_back.x == help.x and (way_back.width - help.width).abs() < 0.5
  tools = expect_row(tab, ["Undo", "Redo", "Restart", "Back to the workshop"])
  expect is_squarely_under(expect_row(tab, arrows), tools)
}
