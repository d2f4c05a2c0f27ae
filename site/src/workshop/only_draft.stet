// Reads what the page saved when the workshop had only one draft.
import json { Json }
import ../rules/drafts { Drafts, Drawing, Step, sample }
import ../rules/history { History }
import ../rules/plan { Plan }
import ../rules/water { DryingTime }

// That draft was just a drawing, and its plan was saved without being checked.
pub data OldDrawing { plan: Text = "....#.. .4..2@b ....#.. .......", drying_time: DryingTime = 9 }
pub OldDrawing is Json

// Where Undo and Redo led from it, nearest first.
data Steps { from: OldDrawing, earlier: List<OldDrawing>, later: List<OldDrawing> }
Steps is Json { is_saved = true }

fn OldDrawing.drawing(self) -> Drawing? { Drawing.of(try Plan.parse(@plan, @drying_time)) }

// A list of just this drawing, or of the sample if its plan can't be read.
pub fn OldDrawing.listed(self) -> Drafts { Drafts(@drawing() else sample) }

pub fn read_history(text: Str) -> History? {
  steps = try json.try_decode<Steps>(text)
  History {
    drafts: Drafts(try steps.from.drawing()),
    earlier: try redrawing(steps.earlier),
    later: try redrawing(steps.later),
  }
}

fn redrawing(versions: [OldDrawing]) -> List<Step>? {
  var steps = List<Step>()
  for version in reverse versions {
    steps.push(Step { at: 0, change: :redraw(try version.drawing()) })
  }

  steps
}
