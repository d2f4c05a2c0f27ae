// The workshop's drafts, which the browser keeps, and the one of them that's open in this tab.
import storage
import ../rules/drafting
import ../rules/drafts { Drafts, Drawing, Step, empty_room, sample }
import ../rules/grid { Direction, Square, spell }
import ../rules/history { History }
import ../rules/names { tidy_name }
import ../rules/own_solution { is_worth_keeping }
import ../rules/plan { Mark, Plan }
import ../rules/puzzle { Puzzle }
import ../rules/water { DryingTime }
import ./only_draft
import ./saved_history

const open_key = "open draft"

// Before there was a list there was this one draft, which stands in until a list has been saved.
live older = storage.slot("draft", only_draft.Draft {}, on.outside_change: catch_up())
live saved = storage.slot("drafts", Drafts(sample), on.outside_change: follow_history())
live history_watch = storage.watch(saved_history.storage_key, on.outside_change: catch_up())

pub live drafts = @saved.found else @older.value.listed()
var history = History { drafts: @drafts }

// This is none until this tab has been to the workshop.
var open_id: Int? = none

// What has been typed of a name so far, and the history from before its first key.
var renaming: (Text, History)? = none

pub live open = @drafts.all.first_where(draft => draft.id == @open_id) else @drafts.all[0]
pub live plan = @open.drawing.parsed()
pub live typed_name = if @renaming is some((typed, _)) { typed } else { @open.name }
pub live can_undo = not @history.earlier.is_empty()
pub live can_redo = not @history.later.is_empty()

pub type Edit = paint(Square, Mark) | resize(width: Size, height: Size) | dry_in(DryingTime) | clear

pub fn make(change: Edit) {
  at = locate(@open.id) else return
  var next = @drafts.all[at].drawing.parsed()
  match change {
    // Another tab may have just cut the square off.
    :paint(square, _) if not next.room().squares().has(square) => return
    :paint(square, mark) => drafting.paint(edit next, square, mark)
    :resize(width, height) => drafting.resize(edit next, width, height)
    :dry_in(moves) => next.drying_time = moves
    :clear => for edit row in next.rows { row.fill(:stone) }
  }

  take_step(Step { at, change: :redraw(Drawing.of(next)) })
}

// Each key is saved, but in place of the one before, so that a whole rename is one step.
pub fn type_name(typed: Str) {
  at = locate(@open.id) else return
  if @renaming is some((_, earlier)) { @history = earlier }
  before = copy @history
  take_step(Step { at, change: :rename(tidy_name(typed)) })
  @renaming = (typed, before)
}

pub fn finish_name() { @renaming = none }

pub fn finish_trial(id: Int, moves: [Direction]) {
  resume()
  at = locate(id) else return
  draft = @drafts.all[at]
  if is_worth_keeping(moves, draft.moves(), draft.drawing.parsed()) {
    take_step(Step { at, change: :solve(spell(moves)) })
  }
}

pub fn start_new() {
  catch_up()
  take_step(@drafts.adding(empty_room))
}

pub fn start_copy(puzzle: Puzzle, name: Str) {
  resume()
  drawing = Drawing.of(Plan.of(puzzle.start))
  take_step(@drafts.adding(drawing, solution: spell(puzzle.solution), name: tidy_name(name)))
}

pub fn delete() {
  if locate(@open.id) is some(at) { take_step(@drafts.deleting(at)) }
}

pub fn show(id: Int) {
  finish_name()
  @open_id = id
  _ = Storage.set(:local, open_key, "{id}")
}

pub fn take_back() {
  catch_up()
  if @history.undo() is some(step) { save(step) }
}

pub fn redo() {
  catch_up()
  if @history.redo() is some(step) { save(step) }
}

// Takes up where the workshop was left, in this tab if it has been there, and otherwise in any.
pub fn resume() {
  catch_up()
  if @open_id is none { @open_id = Storage.get(:local, open_key)?.to_int() }
  show(@open.id)

  // Until there's a list, Undo is the one that an older page left.
  if @saved.found is none and saved_history.load(@drafts) is some(history) { @history = history }
}

// If another tab has deleted this one's draft, this one stays on the draft that it shows instead,
// even once the deletion is undone.
pub fn stay_on_open_draft() {
  if @open_id is not none { @open_id = @open.id }
}

// A tab that was frozen may not have heard of another's changes, and mustn't save over them.
fn catch_up() {
  @saved.read_again()
  follow_history()
}

// Takes up the Undo and Redo that another tab has saved. Until one has, this tab keeps its own,
// which may reach farther than the browser had room for.
fn follow_history() {
  is_behind = @history.drafts != @drafts
  if not is_behind and not saved_history.has_changed_elsewhere() { return }

  // Until there's a list, any change is an older page's, which shares no Undo with an open tab.
  shared = if @saved.found is none { none } else { saved_history.load(@drafts) }
  if shared is none and not is_behind { return }
  finish_name()
  @history = shared else History { drafts: @drafts }
}

// Where a draft is in the newest list, or none if another tab has deleted it.
fn locate(id: Int) -> Int? {
  catch_up()
  @drafts.position(id)
}

fn take_step(step: Step) {
  @history.make(step)
  save(step)
}

// Saves what a step has done, and shows its draft if that's still there. If the browser is short of
// room, the drafts come before their history.
fn save(step: Step) {
  if @history.drafts == @drafts { return }
  @saved.set(@history.drafts)
  if @saved.has_failed {
    saved_history.give_up_room()
    @saved.set(@history.drafts)
  }

  show(if step.change is :remove { @open.id } else { @drafts.all[step.at].id })
  if not @saved.has_failed { saved_history.save(@history) }
}
