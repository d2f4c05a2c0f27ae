// The list of drafts, and what can be done to the open one as a whole.
import icons { Icon }
import ../picture/thumbnail { Thumbnail }
import ../rules/drafts { Draft }
import ./changes
import ./drawing_board

pub view DraftList(open: Draft) {
  <section class="drafts" aria-label="Your drafts">
    <Name key={open.id} draft={open}/>
    <div class="actions">
      <button on.click={changes.start_new()}><Icon name={icons.plus}/>"New draft"</button>
      <button on.click={changes.delete(open.id)}><Icon name={icons.trash_2}/>"Delete draft"</button>
    </div>
    <ul>
      for draft in drawing_board.saved.drafts.all {
        <Entry draft={draft} is_open={draft.id == open.id}/>
      }
    </ul>
  </section>
}

view Name(draft: Draft) {
  var has_focus = false

  // The draft's own name is trimmed and cut, which mustn't happen in the field until a rename ends.
  var typed = copy draft.name

  <label>
    "Name"
    <input
      placeholder="Untitled"
      autocomplete="off"
      value={if drawing_board.saved.is_revising { @typed } else { draft.name }}
      on.focus={@has_focus = true}
      // The browser's own undo and redo would reach the field from anywhere on the page.
      on.beforeinput={
        if event.input_type.starts_with("history") and not @has_focus { event.prevent_default() }
      }
      on.input={
        @typed = value
        changes.type_name(draft.id, value)
      }
      on.change={changes.finish_name()}
      on.blur={
        @has_focus = false
        changes.finish_name()
      }
    />
  </label>
}

view Entry(draft: Draft, is_open: Bool) {
  <li>
    <button aria-current={if is_open { "true" }} on.click={drawing_board.show(draft.id)}>
      <Thumbnail plan={draft.drawing.parsed()} height={36}/>
      <span>{draft.title()}</span>
    </button>
  </li>
}
