// Reads what the page saved when the workshop had only one draft.
import json { Json }
import ../rules/drafts { Drafts, Drawing, Step, sample }
import ../rules/history { History }
import ../rules/plan { Plan }
import ../rules/water { DryingTime }

pub data Draft { plan: Text = "....#.. .4..2@b ....#.. .......", drying_time: DryingTime = 9 }
pub Draft is Json

// Where Undo and Redo led from it, nearest first.
data Steps { from: Draft, earlier: List<Draft>, later: List<Draft> }
Steps is Json { is_saved = true }

fn Draft.drawing(self) -> Drawing? { Drawing.of(try Plan.parse(@plan, @drying_time)) }

// A list of just this draft, or of the sample if its plan can't be read.
pub fn Draft.listed(self) -> Drafts { Drafts(@drawing() else sample) }

pub fn read_history(text: Str) -> History? {
  steps = try json.try_decode<Steps>(text)
  History {
    drafts: Drafts(try steps.from.drawing()),
    earlier: try redrawing(steps.earlier),
    later: try redrawing(steps.later),
  }
}

fn redrawing(versions: [Draft]) -> List<Step>? {
  var steps = List<Step>()
  for version in reverse versions {
    steps.push(Step { at: 0, change: :redraw(try version.drawing()) })
  }

  steps
}
