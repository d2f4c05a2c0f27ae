import test_tabs { BrowserTab, open_tab }
import ../reading { move_count, play, text_of }
import ./helpers { entry, in_12, listed, send_link, verdict }

with test_tabs

const awkward = "<b>Tom & Jo's #1?</b> 50% é"

fn rename(tab: BrowserTab, name: Str) {
  tab.type("Name", name)
  tab.press("enter")
}

test "a name heads the linked cellar exactly, and without one the heading is as it was" {
  (name, heading) =
    each((awkward, awkward), ("a+b=c&plan=%20", "a+b=c&plan=%20"), ("  ", "A handmade cellar"))
  tab = open_tab("/workshop")
  rename(tab, name)
  expect text_of(send_link(tab), "h1") == heading
}

test "a renamed cellar keeps its result and its moves, and one Undo brings back the whole name" {
  tab = open_tab("/workshop")
  rename(tab, awkward)
  _ = verdict(tab)
  tab.click("Play it")
  play(tab, in_12)
  tab.click("Restart")
  play(tab, "LL")
  tab.click("Workshop")
  rename(tab, "Two")
  _ = verdict(tab)
  tab.click("Play it")
  expect text_of(tab, "h1, #best") == "Two | 12" and move_count(tab) == 2
  tab.click("Workshop")
  tab.click("Undo")
  expect listed(tab) == ["[{awkward}]"] and tab.value("Name") == awkward
}

test "a name is trimmed and cut to 40 characters, whether it's typed or in a link" {
  forty = "é".repeat(39) + "z"
  tab = open_tab("/workshop")
  rename(tab, " {forty}y")
  expect listed(tab) == ["[{forty}]"] and tab.value("Name") == forty
  tab.visit("/shared?plan=@2a&drying=4&solution=R&name=%20{forty}y")
  expect text_of(tab, "h1") == forty
}

test "a name is saved as it's typed, spaces and all, and each rename is one step" {
  tab = open_tab("/workshop")
  rename(tab, "Old vault")
  tab.type("Name", "New vault ")
  expect tab.value("Name") == "New vault "
  if each(false, true) { tab.reload() }
  expect listed(tab) == ["[New vault]"]
  tab.click("Undo")
  expect tab.value("Name") == "Old vault"
  tab.click("Undo")
  expect listed(tab) == ["[Untitled]"] and tab.is_disabled("Undo")
}

test "a rename that ends where it began is no change, and leaves Redo alone" {
  tab = open_tab("/workshop")
  rename(tab, "Vault")
  tab.click("Clear")
  tab.click("Undo")
  rename(tab, "Vault ")
  expect tab.is_enabled("Redo")
  tab.click("Undo")
  expect listed(tab) == ["[Untitled]"]
}

test "names may repeat, and one that's being typed doesn't follow a switch" {
  tab = open_tab("/workshop")
  rename(tab, "Vault")
  tab.click("New draft")
  tab.click("New draft")
  tab.type("Name", "Vault")
  tab.click(entry(2))
  expect listed(tab) == ["Vault", "[Untitled]", "Vault"] and tab.value("Name") == ""
}

test "a rename changes the link without sending the foreman back to work" {
  tab = open_tab("/workshop")
  _ = send_link(tab)
  rename(tab, "Vault")
  expect tab.is_visible("Copy link") and text_of(send_link(tab), "h1") == "Vault"
}
