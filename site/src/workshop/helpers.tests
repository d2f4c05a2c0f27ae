// What the workshop's tests share.
import test_tabs { BrowserTab, css, open_tab }
import ../big_room { big_plan }
import ../reading { play, text_of }
import ../waiting { await_foreman }
import ./brushes { name_of }

pub fn verdict(tab: BrowserTab) -> Text {
  await_foreman(tab)
  text_of(tab, "#report")
}

pub fn own_solution(tab: BrowserTab) -> Text { text_of(tab, "#own-solution") }

pub fn try_with(tab: BrowserTab, letters: Str) {
  tab.click("Try it")
  play(tab, letters)
  tab.click("Back to the workshop")
}

pub fn put(tab: BrowserTab, brush: Str, column: Int, row: Int) {
  tab.click(brush)
  tab.click(css("[aria-label^='Column {column}, row {row}:']"))
}

// The label of each square that isn't bare stone.
pub fn marks(tab: BrowserTab) -> List<Text> {
  var found = List<Text>()
  for row in 1..=10 {
    for column in 1..=10 {
      square = css("[aria-label^='Column {column}, row {row}:']:not([aria-label$=Stone])")
      if tab.count(square) > 0 { found.push(tab.name_of(square)) }
    }
  }

  found
}

pub const sample: List<Text> = [
  "Column 5, row 1: Wall", "Column 2, row 2: Ice 4", "Column 5, row 2: Ice 2",
  "Column 6, row 2: Porter", "Column 7, row 2: Bay 2", "Column 5, row 3: Wall",
]

pub const sample_plan = "....#.. .4..2@b ....#.. ......."

// The shortest solution of the sample.
pub const in_12 = "LLULLLDRRRRR"

// Saves a draft as the page did when it had only one. The steps are given nearest first.
pub fn store_old_draft(tab: BrowserTab, plan: Str, earlier: [Text], later: [Text] = []) {
  tab.store(:local, "draft", old_draft(plan))
  (back, forth) = (earlier.map(it => old_draft(it)), later.map(it => old_draft(it)))
  steps = `"earlier":[` + back.join(",") + `],"later":[` + forth.join(",") + "]"
  tab.store(:local, "workshop history", `{"from":` + old_draft(plan) + ",{steps}}")
}

fn old_draft(plan: Str) -> Text { `{"plan":"` + plan + `","drying_time":9}` }

// The width, the height and how long trails last.
pub fn settings(tab: BrowserTab) -> Text {
  "{tab.value("Width")} by {tab.value("Height")}, {tab.value("Trails last")}"
}

// The names in the list, with the open draft's in brackets.
pub fn listed(tab: BrowserTab) -> List<Text> {
  names = tab.texts(css(".drafts li"))
  List.filled_by(names.size, i => {
    if tab.attribute(entry(i + 1), "aria-current") is none { names[i] } else { "[{names[i]}]" }
  })
}

// A draft's button in the list, counting from 1.
pub fn entry(place: Int) -> Text { css(".drafts li:nth-child({place}) button") }

// Copies the workshop's link, and opens it in another browser.
pub fn send_link(tab: BrowserTab) -> BrowserTab {
  _ = verdict(tab)
  tab.click("Copy link")
  (_, some(query)) = (tab.copied() else "").cut_text("/shared?") else panic("no link was copied")
  open_tab("/shared?{query}", browser: "phone")
}

// Opens the workshop, and draws the big room there as a second draft.
pub fn draw_big_room() -> BrowserTab {
  tab = open_tab("/workshop")
  tab.click("New draft")
  room = big_plan.room()
  tab.type("Width", "{room.width()}")
  tab.type("Height", "{room.height()}")
  for square in room.squares() {
    mark = big_plan.mark(square)
    if mark != :stone { put(tab, name_of(mark), square.x + 1, square.y + 1) }
  }

  tab
}

pub const wall = "Column 1, row 1: Wall"

// The sample, a draft with a wall, and an empty one, which is open.
pub fn three_drafts() -> BrowserTab {
  tab = open_tab("/workshop")
  tab.click("New draft")
  put(tab, "Wall", 1, 1)
  tab.click("New draft")
  tab
}
