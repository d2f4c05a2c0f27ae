// The workshop's drafts with their Undo and Redo, which all tabs share through the browser.
//
// A tab that was frozen may not have heard of another's changes, and mustn't save over them. So
// each function here that takes a step catches up first, and its caller needn't.
import storage
import ../rules/drafts { Drafts, Step, sample }
import ../rules/history { History }
import ./only_draft
import ./saved_history

// `on.step` is sent each step by which this tab changes the drafts, including an Undo or a Redo.
pub helper saved_drafts(on.step: Step) {
  // Before there was a list there was this one draft, which stands in until a list has been saved.
  live older = storage.slot("draft", only_draft.OldDrawing {}, on.outside_change: catch_up())
  live list = storage.slot("drafts", Drafts(sample), on.outside_change: follow())
  live history_watch = storage.watch(saved_history.storage_key, on.outside_change: catch_up())

  pub live drafts = @list.found else @older.value.listed()
  var history = History { drafts: @drafts }

  // The saved history's text, as this tab last read or wrote it.
  var seen: Text? = none

  // While a step is being revised, this is the history from before it.
  var before_revision: History? = none

  pub live can_undo = not @history.earlier.is_empty()
  pub live can_redo = not @history.later.is_empty()
  pub live is_revising = @before_revision is not none

  // `choose` is given the newest drafts, and returns none if there's nothing to do to them.
  pub fn take_step(choose: fn(Drafts) -> Step?) {
    catch_up()
    step = choose(@drafts) else return
    @history.make(step)
    save(step)
  }

  // Takes a step in place of the one that this took last, so that Undo has one for them all. That
  // goes on until `end_revision`, or any other change in any tab.
  pub fn revise_step(choose: fn(Drafts) -> Step?) {
    catch_up()
    step = choose(@drafts) else return
    if @before_revision is some(earlier) { @history = earlier }
    before = copy @history
    @history.make(step)
    save(step)
    @before_revision = before
  }

  pub fn end_revision() { @before_revision = none }

  pub fn undo() {
    catch_up()
    if @history.undo() is some(step) { save(step) }
  }

  pub fn redo() {
    catch_up()
    if @history.redo() is some(step) { save(step) }
  }

  // If the browser is short of room, the drafts come first, and their history last.
  fn save(step: Step) {
    if @history.drafts == @drafts { return }
    end_revision()
    @list.set(@history.drafts)
    if @list.has_failed {
      saved_history.give_up_room()
      @list.set(@history.drafts)
    }

    on.step(step)
    if not @list.has_failed and saved_history.save(@history) is some(text) { @seen = text }
  }

  // `is_arriving` is true when this tab comes to the workshop from another screen, or opens there.
  pub fn catch_up(is_arriving: Bool = false) {
    @list.read_again()
    follow(is_arriving: is_arriving)
  }

  fn follow(is_arriving: Bool = false) {
    if @list.found is none { follow_older_page(is_arriving) } else { follow_other_tabs() }
  }

  // Until there's a list, any change is an older page's. That shares no Undo with a workshop that's
  // open, but a tab that arrives takes up the one that it left.
  fn follow_older_page(is_arriving: Bool) {
    if @history.drafts != @drafts { take_up(History { drafts: @drafts }) }
    if is_arriving { take_up_saved_history() }
  }

  // Until another tab saves something, this one keeps its own history, which may reach farther than
  // the browser had room for.
  fn follow_other_tabs() {
    is_behind = @history.drafts != @drafts
    if is_behind { take_up(History { drafts: @drafts }) }
    if is_behind or saved_history.text() != @seen { take_up_saved_history() }
  }

  // This leaves the history as it is if the saved one doesn't lead from these drafts.
  fn take_up_saved_history() {
    @seen = saved_history.text()
    if @seen is some(text) and saved_history.read(text, @drafts) is some(saved) { take_up(saved) }
  }

  fn take_up(take other: History) {
    end_revision()
    @history = other
  }
}
