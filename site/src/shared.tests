import test_tabs { css, open_tab, wait }
import ./reading { play, text_of }
import ./rules/helpers { moves_of, plan_of }

with test_tabs

test "a linked cellar is played against the solution that came with it" {
  tab = open_tab("/shared?plan=.@3.a%20%23....&drying=4&solution=LRRR")
  expect text_of(tab, "#par") == "4" and tab.is_visible("Trails last 4 moves")
  play(tab, "RR")
  expect tab.is_visible("You beat par by 2.") and text_of(tab, "#best") == "2"
}

test "par ends at the move that fills the last bay, and counts any wandering before it" {
  (query, par) = each(
    ("plan=@3.a&drying=4&solution=RRLL", "2"),
    ("plan=@2a%20.2a&drying=4&solution=RLDRLU", "4"),
    ("plan=@3.a&drying=4&solution=RLRR", "4"),
  )

  expect text_of(open_tab("/shared?{query}"), "#par") == par
}

test "the replay and the stars leave out a link's moves after the win" {
  tab = open_tab("/shared?plan=@3.a&drying=4&solution=RRLL")
  tab.click("Solution")
  wait(10s)
  expect text_of(tab, ".position") == "2 of 2"
  tab.click("Close")
  play(tab, "RR")
  expect tab.is_visible("Right on par.")
  tab.click("Restart")
  play(tab, "RLRR")
  expect tab.count(css(".victory .earned")) == 1
}

test "a linked cellar's result is filed under its plan and drying time, whatever the solution" {
  (query, best) = each(
    ("plan=@3.a&drying=4&solution=RR", "7"),
    ("plan=@3.a&drying=4&solution=RLRR", "7"),
    ("plan=@3.a&drying=5&solution=RR", "–"),
    ("plan=@3.a.&drying=4&solution=RR", "–"),
  )

  tab = open_tab("/")
  tab.store(:local, "scores", `{"best":{"@3.a 4":7}}`)
  tab.visit("/shared?{query}")
  expect text_of(tab, "#best") == best
}

test "a link is refused unless its solution replays" {
  query = each(
    "",
    "plan=@3.a&drying=4&solution=R",
    "plan=@3.a&drying=4&solution=RRR",
    "plan=@4.a&drying=4&solution=RR",
    "plan=@3.a&drying=0&solution=RR",
    "plan=@3.a&drying=4&solution=RRX",
    "plan=@3..&drying=4&solution=",
  )
  expect open_tab("/shared?{query}").is_visible("This cellar can't be issued")
}

test "however long the solution, the link opens, and what's sent to the host is short" {
  (moves, name) = (each(1000, 1002, 20_000), "🧊".repeat(40))
  plan = plan_of(".@3.a##### " + "########## ".repeat(9))
  link = "{link_to(Proposal { plan, solution: moves_of("LR".repeat(moves / 2 - 1) + "RR") }, name: name)}"
  expect link.cut('#').0.size < 2000
  expect text_of(open_tab(link), "h1, #par") == "{name} | {moves}"
}
