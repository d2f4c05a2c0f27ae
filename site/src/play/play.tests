import random
import test_tabs { css, open_tab }
import ../reading { drawn, move_count, play, status, text_of }
import ../waiting { await_cellar }

with test_tabs

test "a push moves the porter, shrinks the block and leaves a trail that dries" {
  tab = open_tab("/")
  expect text_of(tab, "#par") == "6" and tab.is_visible("Trails last 6 moves")
  play(tab, "RRR")
  expect drawn(tab, "porter") == ["4,2"] and drawn(tab, "block") == ["5,2 3"]
  expect drawn(tab, "countdown") == ["3,2 5", "4,2 6", "5,2 6"]
  play(tab, "LRLRL")
  expect drawn(tab, "countdown") == ["4,2 1", "5,2 1"] and move_count(tab) == 8
  play(tab, "R")
  expect drawn(tab, "splash") == []
}

test "an outline shows where each block would stop, and the push bears it out" {
  tab = open_tab("/cellars/5")
  expect drawn(tab, "landing") == ["4,2 1"]
  play(tab, "LLULLLD")
  expect drawn(tab, "landing") == ["6,2 3"] and drawn(tab, "block") == ["2,2 4"]
  play(tab, "R")
  expect drawn(tab, "landing") == [] and drawn(tab, "block") == ["6,2 3"]
}

test "a refused move is explained, and isn't counted" {
  tab = open_tab("/cellars/2")
  play(tab, "RR")
  expect status(tab) == "That bay takes size 1, and this block would arrive at size 3."
  expect move_count(tab) == 1
  tab.press("z")
  expect move_count(tab) == 0 and status(tab).starts_with("A bay turns away")
}

test "each kind of refusal has its own reason, and turns the porter that way" {
  tab = open_tab("/shared?plan=.%3D..%204@1a%20.3.2%20.b..&drying=4&solution=DRDRU")
  for (direction, reason) in [
    ("up", "You don't fit under the shelf."),
    ("left", "The ice has nowhere to go."),
    ("right", "That bay takes size 1, and this block would melt away."),
  ] {
    tab.press(direction)
    expect status(tab) == reason and move_count(tab) == 0
    expect tab.count(css("#board .porter.facing-{direction}")) == 1
  }

  tab.press("s")
  expect text_of(tab, "#board .delivered") == "2" and move_count(tab) == 1
  tab.press("s")
  expect status(tab) == "A block that's been delivered stays put." and move_count(tab) == 1
}

test "the player is told when too much has melted" {
  tab = open_tab("/")
  play(tab, "RRR")
  expect status(tab).starts_with("Every push melts")

  // A loose 2 is already too small, since the push into the bay would cost it a layer.
  play(tab, "R")
  expect status(tab) == "Too much has melted to fill the order. Undo, or restart."
}

test "the delivery note ticks off each bay" {
  tab = open_tab("/cellars/14")
  expect text_of(tab, ".docket li") == "Size 4 waiting | Size 2 waiting"
  play(tab, "LLRUULDLLDRURRRDL")
  expect text_of(tab, ".docket li") == "Size 4 waiting | Size 2 delivered"
}

test "undo takes back a move or a restart, and a new move ends redo" {
  tab = open_tab("/")
  expect tab.is_disabled("Undo") and tab.is_disabled("Restart")
  for key in ["d", "d", "w"] { tab.press(key) }
  tab.click("Restart")
  tab.press("r")
  expect move_count(tab) == 0
  tab.click("Undo")
  expect move_count(tab) == 3
  tab.click("Undo")
  tab.click("Undo")
  tab.click("Redo")
  expect move_count(tab) == 2
  tab.press("a")
  expect move_count(tab) == 3 and tab.is_disabled("Redo")
}

test "a cellar that's solved takes no more moves" {
  tab = open_tab("/")
  play(tab, "RRRURDLL")
  expect move_count(tab) == 6
}

test "the porter cheers at a win, and stops if it's undone" {
  tab = open_tab("/cellars/1")
  play(tab, "RRRURD")
  expect tab.count(css("#board .cheering")) == 1
  tab.click("Undo")
  expect tab.count(css("#board .cheering")) == 0
}

test "an address with no cellar says so" {
  tab = open_tab(each("/cellars/0", "/cellars/21", "/cellars/x", "/attic"))
  expect tab.is_visible("There's no such cellar")
  tab.click("Back to work")
  play(tab, "R")
  expect move_count(tab) == 1
}

test "a row's forecast has an outline for each block, and hides none of them" {
  tab = open_tab("/cellars/7")
  play(tab, "U")
  expect drawn(tab, "landing") == ["3,2 4", "4,2 3"] and text_of(tab, ".tucked") == "4"
}

test "where one block melts away and another stays, the one outline has the size of that one" {
  set_time_limit(2m)
  (address, letters, outline) = each(
    ("/random/2", "RUUUULLDLDLLUU", "7,1 3"),
    ("/cellars/9", "DLLUULLLDDRR", "6,3 3"),
    ("/shared?plan=@..%204..%202..%20...%20...%20.2a&drying=4&solution=DRDDDLDR", "D", "1,5 2"),
  )

  tab = open_tab(address)
  await_cellar(tab)
  play(tab, letters)
  expect drawn(tab, "landing") == [outline]
}

test "an outline in the corner of a square that's taken has the size of the block that stays there" {
  tab = open_tab("/shared?plan=@42.5...%20......2a&drying=4&solution=DRRRRRR")
  play(tab, "R")
  expect drawn(tab, "landing") == ["5,1 2", "6,1 4"] and text_of(tab, ".tucked") == "2"
}

test "an outline says 0 where a block melts away and none stays" {
  tab = open_tab("/shared?plan=@1...%20...2a&drying=4&solution=DRRR")
  expect drawn(tab, "landing") == ["3,1 0"]
}

test "whatever row is pushed, each outline has the size that's then on its square, or else 0" {
  set_time_limit(2m)
  var rng = random.new(each(0..2))
  tab = open_tab("/cellars")
  tab.click("Turn sound off")
  for _ in 0..10 {
    row = List.filled_by(5, _ => "1122347~~."[rng.below(10)]).utf8_lossy()
    tab.visit("/shared?plan=@{row}....%20.2a.......&drying=4&solution=DR")
    for _ in 0..4 {
      outlines = drawn(tab, "landing")
      play(tab, "R")
      blocks = drawn(tab, "block")
      for outline in outlines {
        square = outline.cut(' ').0
        expect outline == (blocks.first_where(it => it.starts_with(square)) else "{square} 0")
      }
    }
  }
}

test "a shelf explains what it stops, and shows what's under it" {
  tab = open_tab("/cellars/7")
  play(tab, "UR")
  expect drawn(tab, "covering") == []
  play(tab, "R")
  expect drawn(tab, "covering") == ["5,2"] and drawn(tab, "landing") == ["5,2", "6,2 1"]

  tab.visit("/shared?plan=a2@4%3D&drying=4&solution=L")
  play(tab, "R")
  expect status(tab) == "The shelf clears size 2, and this block would still be size 3."
}

test "a block under a shelf takes the place of the shelf's label" {
  tab = open_tab("/shared?plan=@2=..%20...2a%20.....&drying=4&solution=DRRR")
  play(tab, "R")
  expect drawn(tab, "shelf") == ["3,1"] and drawn(tab, "block") == ["3,1 1", "4,2 2"]
  expect drawn(tab, "countdown") == ["2,1 4", "3,1 4"]
  tab.click("Undo")
  expect drawn(tab, "shelf") == ["3,1 ≤2"]
}
