import ./drafts { Drawing, empty_room }

fn drying_in(moves: Int) -> Drawing { Drawing { ..empty_room, drying_time: moves } }

fn drying_times(history: History) -> List<Int> {
  history.drafts.all.map(draft => Int(draft.drawing.drying_time))
}

type Deed = add(u8) | delete(u8) | redraw(u8, u8) | undo | redo

test "Undo and Redo agree with a list of every state that the drafts have been in" (
  deeds: List<Deed>,
) {
  var history = History { drafts: Drafts(drying_in(1)) }
  var states: List<List<Int>> = [[1]], now = 0
  for deed in deeds {
    var next = copy states[now]
    match deed {
      :add(moves) => {
        history.make(history.drafts.adding(drying_in(moves % 3 + 1)))
        next.push(moves % 3 + 1)
      }
      :delete(which) => {
        history.make(history.drafts.deleting(which % next.size))
        _ = next.remove(which % next.size)
        if next.is_empty() { next.push(9) }
      }
      :redraw(which, moves) => {
        history.make(Step { at: which % next.size, change: :redraw(drying_in(moves % 3 + 1)) })
        next[which % next.size] = moves % 3 + 1
      }
      :undo => if history.undo() is not none { now -= 1 }
      :redo => if history.redo() is not none { now += 1 }
    }

    if deed is :delete(_) or (deed is not :undo | :redo and next != states[now]) {
      states = states[..now + 1] + [next]
      now += 1
    }

    expect drying_times(history) == states[now] and history.is_sound()
    expect (history.earlier.size, history.later.size) == (now, states.size - 1 - now)
  }
}

test "Undo reaches the last thousand changes" {
  var history = History { drafts: Drafts(drying_in(1)) }
  for i in 1..=1002 {
    history.make(Step { at: 0, change: :redraw(drying_in(i % 12 + 1)) })
  }

  for _ in 0..1000 { expect history.undo() is not none }
  expect drying_times(history) == [3] and history.undo() is none
}

test "a new draft never has the id of one that was deleted or undone" {
  var history = History { drafts: Drafts(empty_room) }
  history.make(history.drafts.adding(empty_room))
  if each(false, true) { _ = history.undo() } else { history.make(history.drafts.deleting(1)) }
  history.make(history.drafts.adding(empty_room))
  expect history.drafts.all.map(draft => draft.id) == [1, 3]
}

test "a history isn't sound if a step would miss the list, empty it, or put a draft in it twice" {
  step = each(
    Step { at: 1, change: :redraw(empty_room) },
    Step { at: 0, change: :remove },
    Step { at: 1, change: :insert(Draft { id: 1, drawing: empty_room }) },
  )

  expect not History { drafts: Drafts(empty_room), earlier: [step] }.is_sound()
  expect not History { drafts: Drafts(empty_room), later: [step] }.is_sound()
}
