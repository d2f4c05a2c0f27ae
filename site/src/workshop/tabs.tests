// The workshop's promises, held up to tabs that take turns at random.
import random
import test_tabs { BrowserTab, css, open_tab }
import ../play/narration { narrate }
import ../reading { text_of }
import ../rules/drafts { Draft }
import ./deeds { Deed, carry_out, snapshot }
import ./helpers { marks, verdict }

with test_tabs

const draft_deeds: List<Deed> = [
  :paint, :resize, :dry, :rename, :solve, :start_new, :edit_a_copy, :delete, :switch,
]

// If the workshop offers a link, it opens as the open draft, whose copy looks just the same.
fn expect_link_to_open(tab: BrowserTab) {
  _ = verdict(tab)
  if not tab.is_visible("Play it") { return }
  draft = snapshot(tab).open_draft()
  friend = open_tab(tab.attribute("Play it", "href") else "", browser: "phone")
  expect friend.attribute(css("#board"), "aria-label")
    == draft.drawing.parsed().cellar().map(start => narrate(start))
  expect draft.name.is_empty() or text_of(friend, "h1") == draft.name
  friend.click("Edit a copy")
  expect marks(friend) == marks(tab) and snapshot(friend).open_draft().drawing == draft.drawing
  friend.close()
}

test "what's done to a draft in either tab leaves the others alone, and one press takes it back" {
  set_time_limit(3m)
  var rng = random.new(each(0..12))
  tabs = [open_tab("/workshop"), open_tab("/workshop")]
  tabs[0].click("Turn sound off")
  for _ in 0..25 {
    (tab, deed) = (tabs[rng.below(2)], draft_deeds[rng.below(draft_deeds.size)])
    at_first = snapshot(tab)
    (before, open) = (at_first.saved_drafts(), at_first.open_draft())
    carry_out(deed, u8(rng.below(256)), tab)
    after = snapshot(tab).saved_drafts()
    may_change = deed is not :start_new | :edit_a_copy | :switch
    expect before.all(draft => after.has(draft) or (may_change and draft == open))
    for either in tabs {
      expect either.texts(css(".drafts li")) == after.map(draft => copy draft.title())
    }

    if after == before { continue }
    if rng.below(3) == 0 { tab.reload() }
    tab.click("Undo")
    expect snapshot(tab).saved_drafts() == before
    tab.click("Redo")
    expect snapshot(tab).saved_drafts() == after
    if rng.below(2) == 0 { expect_link_to_open(tab) }
  }
}

test "all tabs share one Undo and Redo, and each keeps its draft while another works" {
  set_time_limit(3m)
  var rng = random.new(each(0..8))
  tabs = [open_tab("/workshop"), open_tab("/workshop"), open_tab("/workshop")]
  tabs[0].click("Turn sound off")

  // These are all the lists of drafts that Undo and Redo can reach.
  var timeline: List<List<Draft>> = [snapshot(tabs[0]).saved_drafts()], now = 0
  for _ in 0..40 {
    (tab, were_open) = (tabs[rng.below(3)], tabs.map(it => snapshot(it).open_draft().id))
    before = copy timeline[now]
    match rng.below(8) {
      0 | 1 if now > 0 => {
        tab.click("Undo")
        now -= 1
      }
      2 | 3 if now < timeline.size - 1 => {
        tab.click("Redo")
        now += 1
      }
      4 => tab.reload()
      else => {
        carry_out(draft_deeds[rng.below(draft_deeds.size)], u8(rng.below(256)), tab)
        changed = snapshot(tab).saved_drafts()
        if changed != before {
          timeline = timeline[..now + 1] + [changed]
          now += 1
        }
      }
    }

    after = timeline[now]
    seen = snapshot(tab)
    expect seen.saved_drafts() == after
    if after.first_where(draft => not before.has(draft)) is some(concerned) {
      expect seen.open_draft() == concerned
    }

    for i, other in tabs {
      expect other.is_enabled("Undo") == (now > 0)
      expect other.is_enabled("Redo") == (now < timeline.size - 1)
      if other != tab and after.any(draft => draft.id == were_open[i]) {
        expect snapshot(other).open_draft().id == were_open[i]
      }
    }
  }
}
