// How the tests drive the workshop at random, and see what that did. Each picks its own deeds.
import json
import test_tabs { BrowserTab, css }
import ../rules/drafts { Draft, Drafts }
import ./helpers { entry, in_12, listed, put, try_with }

pub type Deed =
  | paint
  | add_ice
  | narrow
  | resize
  | dry
  | clear
  | rename
  | rename_and_leave
  | solve
  | start_new
  | edit_a_copy
  | delete
  | switch
  | undo
  | redo
  | click_the_heading

// `detail` picks the deed's square, size or name. There are few of each, so that deeds often meet.
pub fn carry_out(deed: Deed, detail: u8, tab: BrowserTab) {
  match deed {
    :paint => put(tab, ["Wall", "Spill", "Shelf"][detail / 3 % 3], detail % 3 + 1, 1)
    :add_ice => put(tab, "Ice 9", detail % 3 + 1, detail / 3 % 4 + 1)
    :narrow => tab.type("Width", "3")
    :resize => tab.type("Width", ["8", "6", "7"][detail % 3])
    :dry => tab.type("Trails last", ["2", "6", "7", "8", "9"][detail % 5])
    :clear => tab.click("Clear")
    :rename | :rename_and_leave => {
      tab.type("Name", "lazy {detail % 3} & co.")
      tab.press(if deed == :rename { "enter" } else { "tab" })
    }

    // These win the copy and the sample.
    :solve => if tab.is_visible("Try it") { try_with(tab, ["RR", in_12][detail % 2]) }
    :start_new => tab.click("New draft")
    :edit_a_copy => {
      tab.visit("/shared?plan=@3.a&drying=4&solution=RLRR")
      tab.click("Edit a copy")
    }
    :delete => tab.click("Delete draft")
    :switch => tab.click(entry(Int(detail) % listed(tab).size + 1))
    :undo => if tab.is_enabled("Undo") { tab.click("Undo") }
    :redo => if tab.is_enabled("Redo") { tab.click("Redo") }
    :click_the_heading => tab.click(css("h1"))
  }
}

// What a tab shows of the drafts, and the texts that its browser has saved.
pub data Snapshot {
  listed: List<Text>,
  fields: List<Text>,
  ice_and_bays: List<Text>,
  saved_list: Text?,
  saved_history: Text?,
}

pub fn snapshot(tab: BrowserTab) -> Snapshot {
  Snapshot {
    listed: listed(tab),
    fields: ["Name", "Width", "Trails last"].map(label => tab.value(label)),
    ice_and_bays: tab.texts(css("#board .block, #board .bay")),
    saved_list: tab.stored(:local, "drafts"),
    saved_history: tab.stored(:local, "workshop history"),
  }
}

pub fn Snapshot.saved_drafts(self) -> List<Draft> {
  text = @saved_list else return Drafts(drafts.sample).all
  json.decode<Drafts>(text).all
}

pub fn Snapshot.open_draft(self) -> Draft {
  at = @listed.find_where(name => name.starts_with("[")) else panic("no draft is open")
  @saved_drafts()[at]
}
