import test_tabs { css, open_blank_tab }
import ../reading { move_count, text_of }
import ../rules/cellar { Cellar }
import ../rules/helpers { played }
import ../rules/puzzle { replay }
import ./narration { narrate }

with test_tabs

table Key | press: Str {
  up      | "up"
  down    | "down"
  left    | "left"
  right   | "right"
  undo    | "z"
  redo    | "y"
  restart | "r"
  reload  | ""
  leave   | ""
}

type Keys = List<Key> where it.size <= 40

// The cellar is so small that keys pressed at random often solve it, and often lose it.
test "after any keys and reloads, the board is where the counted moves lead, and Best is the least win" (
  keys: Keys,
) {
  set_time_limit(2m)
  start = played(".@2a ....", drying_time: 3)
  tab = open_blank_tab()
  tab.store(:local, "sound", "false")
  tab.visit("/shared?plan=.@2a%20....&drying=3&solution=R")

  // These are all the positions that Undo and Redo can reach, each as its moves.
  var timeline: List<List<Direction>> = [[]], at = 0, best: Int? = none
  for key in keys {
    match key {
      :reload => tab.reload()
      :leave => {
        tab.click("The Shrinking Ice Blocks")
        tab.back()
      }
      else => tab.press(key.press)
    }

    // A cellar opens where it was left, with each of its moves to undo, unless it was finished.
    if key is :reload | :leave {
      kept = if is_win(start, timeline[at]) { [] } else { copy timeline[at] }
      timeline = List.filled_by(kept.size + 1, made => copy kept[..made])
      at = kept.size
    }

    var next = copy timeline[at]
    if key == :undo { at = max(at - 1, 0) }
    if key == :redo { at = min(at + 1, timeline.size - 1) }
    if key == :restart { next.clear() }
    if Direction.from_name(key.name) is some(direction) and not is_win(start, next) {
      if replay(start, next + [direction]) is not none { next.push(direction) }
      if is_win(start, next) { best = min(next.size, best else next.size) }
    }

    if key is not :undo | :redo and next != timeline[at] {
      timeline = timeline[..at + 1] + [next]
      at += 1
    }

    expect move_count(tab) == timeline[at].size and text_of(tab, "#best").to_int() == best
    expect tab.attribute(css("#board"), "aria-label")
      == replay(start, timeline[at]).map(cellar => narrate(cellar))
  }
}

fn is_win(start: Cellar, moves: [Direction]) -> Bool {
  replay(start, moves) is some(end) and end.is_solved()
}
