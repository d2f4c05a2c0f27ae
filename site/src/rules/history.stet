// The workshop's one Undo and Redo, for all of its drafts.
import json { Json }
import ./drafts { Drafts, Draft, Step, changed }

const max_steps = 1000

// Undo takes the last of `earlier`, and Redo the last of `later`. They only lead from these drafts.
pub data History { drafts: Drafts, earlier: List<Step> = [], later: List<Step> = [] }
pub History is Json { is_saved = true }

spec fn one_press_gives(wanted: [Draft], steps: [Step], drafts: Drafts) -> Bool {
  steps.last() is some(step) and drafts.allows(step) and changed(drafts.all, step) == wanted
}

// A step that would change nothing isn't recorded, and leaves Redo as it was.
pub fn History.make(edit self, step: Step) {
  require @drafts.allows(step)
  claim @drafts.all == changed(old @drafts.all, step)
  claim @drafts.all == old @drafts.all or one_press_gives(old @drafts.all, @earlier, @drafts)

  back = @drafts.apply(step)
  if back == step { return }
  if @earlier.size >= max_steps { _ = @earlier.remove(0) }
  @earlier.push(back)
  @later.clear()
}

// These two return the step that they took, or none if there wasn't one.
pub fn History.undo(edit self) -> Step? {
  claim result == (old @earlier).last()
  claim if result is some(step) {
    @drafts.all == changed(old @drafts.all, step)
      and one_press_gives(old @drafts.all, @later, @drafts)
  }

  step = try @earlier.pop()
  @later.push(@drafts.apply(step))
  step
}

pub fn History.redo(edit self) -> Step? {
  claim result == (old @later).last()
  claim if result is some(step) {
    @drafts.all == changed(old @drafts.all, step)
      and one_press_gives(old @drafts.all, @earlier, @drafts)
  }

  step = try @later.pop()
  @earlier.push(@drafts.apply(step))
  step
}

// Whether every step can be taken in its turn, which may not be so of a history that's been read.
pub fn History.is_sound(self) -> Bool {
  can_all_be_taken(@earlier, @drafts) and can_all_be_taken(@later, @drafts)
}

fn can_all_be_taken(steps: [Step], take drafts: Drafts) -> Bool {
  var now = drafts
  for step in reverse steps {
    if not now.allows(step) { return false }
    _ = now.apply(step)
  }

  true
}

// Keeps only this many of the nearest steps each way.
pub fn History.shorten(edit self, reach: Size) {
  @earlier.remove_range(0, max(@earlier.size - reach, 0))
  @later.remove_range(0, max(@later.size - reach, 0))
}
