// The screen on which players draw cellars of their own.
import icons { Icon }
import widgets/shortcuts
import ../play/commands { history_keys }
import ../rules/painting { Edit }
import ../rules/plan { Mark, max_side }
import ../rules/water { max_drying_time }
import ../shell { Heading, Shell }
import ./brushes { Brushes }
import ./changes
import ./draft_list { DraftList }
import ./drawing_board { open_draft }
import ./inspection { Inspection }
import ./sketch { Sketch }
import ./trial { try_draft }

const min_side = 3

view Workshop() at "/workshop" {
  var brush = Mark.wall
  var listener = shortcuts.Listener()
  live open = open_draft()
  live plan = @open.draft.drawing.parsed()
  live room = @plan.room()

  fn make(change: Edit) { changes.redraw(@open.draft.id, change) }

  fn hear(event: KeyEvent) {
    // A select counts as a text field, but only Name, which has a selection, needs these keys.
    key = KeyEvent { ..event, in_text_field: event.selection is not none }
    request = @listener.press(key, history_keys) else return
    if event.repeat { return }
    if request == :undo and drawing_board.saved.can_undo { drawing_board.saved.undo() }
    if request == :redo and drawing_board.saved.can_redo { drawing_board.saved.redo() }
  }

  <Shell name="The workshop" on.keydown={hear(event)}>
    <main class="bench">
      <Heading above="The workshop" name="Build a cellar for a friend"/>
      <div class="scene">
        <Sketch plan={@plan} on.choose={make(:paint(value, @brush))}/>
        <Inspection draft={@open.draft} on.try={try_draft(@open.draft.id)}/>
      </div>
      <aside>
        <span class="muted">
          "Choose something, and click a square to put it there. Click again to take it away."
        </span>
        <Brushes chosen={edit @brush}/>
        <div class="tools">
          <Number
            label="Width"
            from={min_side}
            to={max_side}
            chosen={@room.width()}
            on.choose={make(:resize(value, @room.height()))}
          />
          <Number
            label="Height"
            from={min_side}
            to={max_side}
            chosen={@room.height()}
            on.choose={make(:resize(@room.width(), value))}
          />
          <Number
            label="Trails last"
            from={1}
            to={max_drying_time}
            chosen={@plan.drying_time}
            on.choose={make(:dry_in(value))}
          />
        </div>
        <div class="tools">
          <button disabled={not drawing_board.saved.can_undo} on.click={drawing_board.saved.undo()}>
            <Icon name={icons.undo_2}/>"Undo"
          </button>
          <button disabled={not drawing_board.saved.can_redo} on.click={drawing_board.saved.redo()}>
            <Icon name={icons.redo_2}/>"Redo"
          </button>
          <button on.click={make(:clear)}><Icon name={icons.eraser}/>"Clear"</button>
        </div>
        <DraftList open={@open.draft}/>
      </aside>
    </main>
  </Shell>
}

view Number(label: Str, from: Int, to: Int, chosen: Int, on.choose: Int) {
  <label>
    {label}
    <select value={chosen} on.change={on.choose(value)}>
      // A copy of a linked cellar may be smaller than any that can be drawn here.
      for number in min(from, chosen)..=to { <option value="{number}">{number}</option> }
    </select>
  </label>
}
