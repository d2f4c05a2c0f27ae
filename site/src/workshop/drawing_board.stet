// This tab's hold on the workshop's drafts, and the one of them that it has open.
import ../rules/drafts { Step }
import ./saved_drafts { saved_drafts }

const open_key = "open draft"

pub live saved = saved_drafts(on.step: show_changed(value))

// This is none until this tab has been to the workshop.
var open_id: Int? = none

live open = @saved.drafts.all.first_where(it => it.id == @open_id) else @saved.drafts.all[0]

// Gives the open draft to the screen that shows it, and looks after it while that screen is up.
pub helper open_draft() {
  pub live draft = @open

  task come_in { arrive() }

  // If another tab deletes the draft that's on show, this one stays on the draft that it shows
  // instead, even once the deletion is undone.
  task stay {
    restart on @open.id

    if @open_id is not none { @open_id = @open.id }
  }
}

// Takes up where the workshop was left, in this tab if it has been there, and otherwise in any.
pub fn arrive() {
  @saved.catch_up(is_arriving: true)
  if @open_id is none { @open_id = Storage.get(:local, open_key)?.to_int() }
  show(@open.id)
}

pub fn show(id: Int) {
  @saved.end_revision()
  @open_id = id
  _ = Storage.set(:local, open_key, "{id}")
}

// Shows the draft that a step has changed, if that's still there.
fn show_changed(step: Step) {
  show(if step.change is :remove { @open.id } else { @saved.drafts.all[step.at].id })
}
