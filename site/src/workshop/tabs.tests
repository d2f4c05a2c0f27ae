// The workshop's promises, held up to tabs that take turns at random.
import json
import random { Rng }
import test_tabs { BrowserTab, css, open_tab }
import ../play/narration { narrate }
import ../reading { text_of }
import ../rules/drafts { Draft, Drafts, sample }
import ./helpers { entry, listed, marks, put, try_with, verdict }

with test_tabs

type Deed = paint | resize | dry | rename | solve | start_new | edit_a_copy | delete | switch

fn saved(tab: BrowserTab) -> List<Draft> {
  text = tab.stored(:local, "drafts") else return Drafts(sample).all
  json.decode<Drafts>(text).all
}

fn open_draft(tab: BrowserTab) -> Draft {
  at = listed(tab).find_where(name => name.starts_with("[")) else panic("no draft is open")
  saved(tab)[at]
}

fn carry_out(deed: Deed, tab: BrowserTab, edit rng: Rng) {
  match deed {
    :paint => put(tab, if rng.below(2) == 0 { "Wall" } else { "Spill" }, rng.below(3) + 1, 1)
    :resize => tab.type("Width", "{rng.below(3) + 6}")
    :dry => tab.type("Trails last", "{rng.below(4) + 6}")
    :rename => {
      tab.type("Name", "No. {rng.below(3)} & co")
      tab.press("enter")
    }
    :solve => if tab.is_visible("Try it") {
      try_with(tab, if rng.below(2) == 0 { "RR" } else { "LLULLLDRRRRR" })
    }
    :start_new => tab.click("New draft")
    :edit_a_copy => {
      tab.visit("/shared?plan=@3.a&drying=4&solution=RLRR")
      tab.click("Edit a copy")
    }
    :delete => tab.click("Delete draft")
    :switch => tab.click(entry(rng.below(saved(tab).size) + 1))
  }
}

// If the workshop offers a link, it opens as the open draft, whose copy looks just the same.
fn expect_link_to_open(tab: BrowserTab) {
  _ = verdict(tab)
  if not tab.is_visible("Play it") { return }
  draft = open_draft(tab)
  friend = open_tab(tab.attribute("Play it", "href") else "", browser: "phone")
  expect friend.attribute(css("#board"), "aria-label")
    == draft.drawing.parsed().cellar().map(start => narrate(start))
  expect draft.name.is_empty() or text_of(friend, "h1") == draft.name
  friend.click("Edit a copy")
  expect marks(friend) == marks(tab) and open_draft(friend).drawing == draft.drawing
  friend.close()
}

test "what's done to a draft in either tab leaves the others alone, and one press takes it back" {
  set_time_limit(3m)
  var rng = random.new(each(0..12))
  tabs = [open_tab("/workshop"), open_tab("/workshop")]
  tabs[0].click("Turn sound off")
  for _ in 0..25 {
    (tab, deed) = (tabs[rng.below(2)], Deed.all[rng.below(Deed.all.size)])
    (before, open) = (saved(tab), open_draft(tab))
    carry_out(deed, tab, edit rng)
    after = saved(tab)
    may_change = deed is not :start_new | :edit_a_copy | :switch
    expect before.all(draft => after.has(draft) or (may_change and draft == open))
    for either in tabs {
      expect either.texts(css(".drafts li")) == after.map(draft => copy draft.title())
    }

    if after == before { continue }
    if rng.below(3) == 0 { tab.reload() }
    tab.click("Undo")
    expect saved(tab) == before
    tab.click("Redo")
    expect saved(tab) == after
    if rng.below(3) == 0 { expect_link_to_open(tab) }
  }
}

test "all tabs share one Undo and Redo, and each keeps its draft while another works" {
  set_time_limit(3m)
  var rng = random.new(each(0..8))
  tabs = [open_tab("/workshop"), open_tab("/workshop"), open_tab("/workshop")]
  tabs[0].click("Turn sound off")

  // These are all the lists of drafts that Undo and Redo can reach.
  var timeline: List<List<Draft>> = [saved(tabs[0])], now = 0
  for _ in 0..40 {
    (tab, were_open) = (tabs[rng.below(3)], tabs.map(it => open_draft(it).id))
    before = copy timeline[now]
    match rng.below(8) {
      0 | 1 if now > 0 => {
        tab.click("Undo")
        now -= 1
      }
      2 | 3 if now < timeline.size - 1 => {
        tab.click("Redo")
        now += 1
      }
      4 => tab.reload()
      else => {
        carry_out(Deed.all[rng.below(Deed.all.size)], tab, edit rng)
        if saved(tab) != before {
          timeline = timeline[..now + 1] + [saved(tab)]
          now += 1
        }
      }
    }

    after = timeline[now]
    expect saved(tab) == after
    if after.first_where(draft => not before.has(draft)) is some(concerned) {
      expect open_draft(tab) == concerned
    }

    for i, other in tabs {
      expect other.is_enabled("Undo") == (now > 0)
      expect other.is_enabled("Redo") == (now < timeline.size - 1)
      if other != tab and after.any(draft => draft.id == were_open[i]) {
        expect open_draft(other).id == were_open[i]
      }
    }
  }
}
