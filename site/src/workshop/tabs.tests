// The workshop in several tabs, first case by case and then as they take turns at random.
import random
import test_tabs { BrowserTab, css, open_tab }
import ../play/narration { narrate }
import ../reading { drawn, text_of }
import ../rules/drafts { Draft }
import ./deeds { Deed, carry_out, snapshot }
import ./helpers { entry, listed, marks, put, sample, settings, three_drafts, verdict, wall }

with test_tabs

test "undo takes back what another tab has drawn first, and nothing else with it" {
  (first, second) = (open_tab("/workshop"), open_tab("/workshop"))
  put(first, "Shelf", 1, 1)
  expect first.is_enabled("Undo")
  put(second, "Shelf", 2, 1)
  expect drawn(first, "shelf") == ["1,1 ≤2", "2,1 ≤2"]
  first.click("Undo")
  expect drawn(first, "shelf") == ["1,1 ≤2"] and drawn(second, "shelf") == ["1,1 ≤2"]
}

test "a tab that opens the workshop later can undo what was done in one that has closed" {
  (waiting, closing) = (open_tab(each("/cellars", "/workshop")), open_tab("/workshop"))
  waiting.click("Cellars")
  closing.click("Clear")
  closing.close()
  waiting.click("Workshop")
  waiting.click("Undo")
  expect marks(waiting) == sample
}

test "coming back to a draft makes it the last one open, whatever another tab opened meanwhile" {
  (first, second) = (three_drafts(), open_tab("/workshop"))
  first.click("Cellars")
  second.click(entry(1))
  first.click("Workshop")
  first.reload()
  expect listed(first) == ["Untitled", "Untitled", "[Untitled]"]
}

test "another tab's switch or change doesn't move this one, or drop its Undo" {
  (first, second) = (three_drafts(), open_tab("/workshop"))
  second.click(entry(1))
  first.click("Cellars")
  first.click("Workshop")
  second.click(entry(2))
  expect listed(first) == ["Untitled", "Untitled", "[Untitled]"] and first.is_enabled("Undo")
  second.click("Clear")
  expect listed(first) == ["Untitled", "Untitled", "[Untitled]"] and first.is_enabled("Undo")
}

test "a tab whose draft another has deleted stays on the first, even once that's undone" {
  (first, second) = (three_drafts(), open_tab("/workshop"))
  second.click("Delete draft")
  second.click("Undo")
  expect listed(first) == ["[Untitled]", "Untitled", "Untitled"]
  expect listed(second) == ["Untitled", "Untitled", "[Untitled]"]
}

test "a tab that's on another screen keeps its draft through a deletion that's undone" {
  (first, second) = (three_drafts(), open_tab("/workshop"))
  first.click("Cellars")
  second.click("Delete draft")
  second.click("Undo")
  first.click("Workshop")
  expect listed(first) == ["Untitled", "Untitled", "[Untitled]"]
}

test "another tab's change ends a rename, and each is a step" {
  (first, second) = (open_tab("/workshop"), open_tab("/workshop"))
  first.type("Name", "Old")
  put(second, "Wall", 1, 1)
  first.type("Name", "New")
  second.click("Undo")
  expect first.value("Name") == "Old" and marks(first) == [wall] + sample
  second.click("Undo")
  expect first.value("Name") == "Old" and marks(first) == sample
}

test "a draft that's deleted in one tab can be brought back after a change in another" {
  first = open_tab("/workshop")
  first.click("New draft")
  first.type("Name", "precious")
  second = open_tab("/workshop")
  first.click("Delete draft")
  put(second, "Wall", 1, 1)
  first.click("Undo")
  expect marks(first) == sample and marks(second) == sample
  second.click("Undo")
  expect listed(second) == ["Untitled", "[precious]"]
  expect listed(first) == ["[Untitled]", "precious"]
  first.click("Redo")
  for tab in [first, second] {
    expect listed(tab) == ["[Untitled]"]
    tab.reload()
  }

  either = each(first, second)
  either.click("Undo")
  expect listed(either) == ["Untitled", "[precious]"]
}

// Has `tab` miss what's done in another, as it would if it were frozen.
fn behind_the_back_of(tab: BrowserTab, steps: fn(BrowserTab)) {
  other = open_tab("/cellars", browser: "copy")
  for key in tab.stored_keys(:local) { other.store(:local, key, tab.stored(:local, key)) }
  other.visit("/workshop")
  steps(other)
  for key in other.stored_keys(:local) {
    tab.store(:local, key, other.stored(:local, key), is_heard: false)
  }
}

test "a tab that missed another's change doesn't save over it" {
  tab = three_drafts()
  behind_the_back_of(tab, other => {
    other.click(entry(1))
    other.click("Clear")
  })

  button = each("New draft", "Delete draft", "Column 1, row 1: Stone")
  tab.click(button)
  tab.reload()
  tab.click(entry(1))
  expect marks(tab) == []
}

test "a tab that missed another's changes undoes the latest, even if they left the drafts alike" {
  tab = three_drafts()
  walls = each(1, 2)
  behind_the_back_of(tab, other => {
    other.click(entry(1))
    for _ in 0..walls { put(other, "Wall", 1, 1) }
  })

  tab.click("Undo")
  expect listed(tab) == ["[Untitled]", "Untitled", "Untitled"]
  expect marks(tab) == if walls == 1 { sample } else { [wall] + sample }
}

test "what's meant for a draft that another tab has deleted isn't done to a different one" {
  tab = three_drafts()
  behind_the_back_of(tab, other => other.click("Delete draft"))
  tab.click(each("Delete draft", "Column 1, row 1: Stone"))
  expect listed(tab) == ["[Untitled]", "Untitled"] and marks(tab) == sample
}

test "a click on a square that another tab has cut off does nothing" {
  tab = three_drafts()
  behind_the_back_of(tab, other => other.type("Width", "3"))
  put(tab, "Wall", 7, 1)
  expect marks(tab) == [] and settings(tab) == "3 by 4, 9"
}

const draft_deeds: List<Deed> = [
  :paint, :resize, :dry, :rename, :solve, :start_new, :edit_a_copy, :delete, :switch,
]

// If the workshop offers a link, it opens as the open draft, whose copy looks just the same.
fn expect_link_to_open(tab: BrowserTab) {
  _ = verdict(tab)
  if not tab.is_visible("Play it") { return }
  draft = snapshot(tab).open_draft()
  friend = open_tab(tab.attribute("Play it", "href") else "", browser: "phone")
  expect friend.attribute(css("#board"), "aria-label")
    == draft.drawing.parsed().cellar().map(start => narrate(start))
  expect draft.name.is_empty() or text_of(friend, "h1") == draft.name
  friend.click("Edit a copy")
  expect marks(friend) == marks(tab) and snapshot(friend).open_draft().drawing == draft.drawing
  friend.close()
}

test "what's done to a draft in either tab leaves the others alone, and one press takes it back" {
  set_time_limit(3m)
  var rng = random.new(each(0..12))
  tabs = [open_tab("/workshop"), open_tab("/workshop")]
  tabs[0].click("Turn sound off")
  for _ in 0..25 {
    (tab, deed) = (tabs[rng.below(2)], draft_deeds[rng.below(draft_deeds.size)])
    at_first = snapshot(tab)
    (before, open) = (at_first.saved_drafts(), at_first.open_draft())
    carry_out(deed, u8(rng.below(256)), tab)
    after = snapshot(tab).saved_drafts()
    may_change = deed is not :start_new | :edit_a_copy | :switch
    expect before.all(draft => after.has(draft) or (may_change and draft == open))
    for either in tabs {
      expect either.texts(css(".drafts li")) == after.map(draft => copy draft.title())
    }

    if after == before { continue }
    if rng.below(3) == 0 { tab.reload() }
    tab.click("Undo")
    expect snapshot(tab).saved_drafts() == before
    tab.click("Redo")
    expect snapshot(tab).saved_drafts() == after
    if rng.below(2) == 0 { expect_link_to_open(tab) }
  }
}

test "all tabs share one Undo and Redo, and each keeps its draft while another works" {
  set_time_limit(3m)
  var rng = random.new(each(0..8))
  tabs = [open_tab("/workshop"), open_tab("/workshop"), open_tab("/workshop")]
  tabs[0].click("Turn sound off")

  // These are all the lists of drafts that Undo and Redo can reach.
  var timeline: List<List<Draft>> = [snapshot(tabs[0]).saved_drafts()], now = 0
  for _ in 0..40 {
    (tab, were_open) = (tabs[rng.below(3)], tabs.map(it => snapshot(it).open_draft().id))
    before = copy timeline[now]
    match rng.below(8) {
      0 | 1 if now > 0 => {
        tab.click("Undo")
        now -= 1
      }
      2 | 3 if now < timeline.size - 1 => {
        tab.click("Redo")
        now += 1
      }
      4 => tab.reload()
      else => {
        carry_out(draft_deeds[rng.below(draft_deeds.size)], u8(rng.below(256)), tab)
        changed = snapshot(tab).saved_drafts()
        if changed != before {
          timeline = timeline[..now + 1] + [changed]
          now += 1
        }
      }
    }

    after = timeline[now]
    seen = snapshot(tab)
    expect seen.saved_drafts() == after
    if after.first_where(draft => not before.has(draft)) is some(concerned) {
      expect seen.open_draft() == concerned
    }

    for i, other in tabs {
      expect other.is_enabled("Undo") == (now > 0)
      expect other.is_enabled("Redo") == (now < timeline.size - 1)
      if other != tab and after.any(draft => draft.id == were_open[i]) {
        expect snapshot(other).open_draft().id == were_open[i]
      }
    }
  }
}
