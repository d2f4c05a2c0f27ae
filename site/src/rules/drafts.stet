// The workshop's drafts, and the steps by which they change.
import json { Json }
import ./grid { Direction, parse_moves }
import ./plan { Plan }
import ./water { DryingTime }

// A plan as the browser keeps it.
pub data Drawing { plan: Text, drying_time: DryingTime }
  where Plan.parse(plan, drying_time) is not none

pub Drawing is Json

pub const sample = Drawing { plan: "....#.. .4..2@b ....#.. .......", drying_time: 9 }
pub const empty_room = Drawing { plan: "....... ....... ....... .......", drying_time: 9 }

pub fn Drawing.of(plan: Plan) -> Drawing {
  Drawing { plan: plan.text(), drying_time: plan.drying_time }
}

pub fn Drawing.parsed(self) -> Plan {
  Plan.parse(@plan, @drying_time) else panic("a drawing can't be read")
}

// Moves as their letters. A draft that has no solution has none.
pub type Letters = Text where parse_moves(it) is not none

pub data Draft { key id: Int, drawing: Drawing, solution: Letters = "", name: Text = "" }
pub Draft is Json

pub fn Draft.title(self) -> Str {
  if @name.is_empty() { "Untitled" } else { @name }
}

pub fn Draft.moves(self) -> List<Direction> {
  parse_moves(@solution) else panic("a solution can't be read")
}

// Ids go up and aren't used again, so no tab can take a new draft for one that was deleted.
pub type Drafts { pub readonly all: List<Draft>, pub readonly next_id: Int }
  claim not @all.is_empty()
  claim every i in 1..@all.size { @all[i - 1].id < @all[i].id }
  claim every draft in @all { draft.id < @next_id }

pub Drafts is Json

pub fn Drafts.new(first: Drawing) -> Drafts {
  Drafts { all: [Draft { id: 1, drawing: first }], next_id: 2 }
}

pub fn Drafts.position(self, id: Int) -> Int? { @all.find_where(draft => draft.id == id) }

pub fn Drafts.get(self, id: Int) -> Draft? { @all.first_where(draft => draft.id == id) }

// A change at one place in the list. It holds only what's new, so that a thousand are quick to
// save.
pub data Step { at: Int, change: Change }

pub type Change =
  | redraw(Drawing)
  | solve(Letters)
  | rename(Text)
  | insert(Draft)
  | remove
  | replace(Draft)

pub Step is Json

pub fn Drafts.adding(
  self,
  take drawing: Drawing,
  take solution: Letters = "",
  take name: Text = "",
) -> Step {
  claim @allows(result) and result.at == @all.size and result.change is :insert(_)

  Step { at: @all.size, change: :insert(Draft { id: @next_id, drawing, solution, name }) }
}

// The only draft gives way to an empty one.
pub fn Drafts.deleting(self, at: Int) -> Step {
  require 0 <= at < @all.size
  claim @allows(result) and result.at == at

  if @all.size > 1 { return Step { at, change: :remove } }
  Step { at, change: :replace(Draft { id: @next_id, drawing: empty_room }) }
}

// Whether the step's place is in the list, which it would leave in order and not empty.
pub fn Drafts.allows(self, step: Step) -> Bool {
  is_at_a_draft = 0 <= step.at < @all.size
  match step.change {
    :insert(draft) => 0 <= step.at <= @all.size and @is_between(draft, step.at - 1, step.at)
    :replace(draft) => is_at_a_draft and @is_between(draft, step.at - 1, step.at + 1)
    :remove => is_at_a_draft and @all.size > 1
    else => is_at_a_draft
  }
}

fn Drafts.is_between(self, draft: Draft, before: Int, after: Int) -> Bool {
  (before < 0 or @all[before].id < draft.id) and (after >= @all.size or draft.id < @all[after].id)
}

pub spec fn changed(all: [Draft], step: Step) -> [Draft] {
  (before, rest) = (all[..step.at], all[step.at..])
  match step.change {
    :redraw(drawing) => before + [Draft { ..rest[0], drawing }] + rest[1..]
    :solve(solution) => before + [Draft { ..rest[0], solution }] + rest[1..]
    :rename(name) => before + [Draft { ..rest[0], name }] + rest[1..]
    :insert(draft) => before + [draft] + rest
    :remove => before + rest[1..]
    :replace(draft) => before + [draft] + rest[1..]
  }
}

// Returns the step that takes it back.
pub fn Drafts.apply(edit self, step: Step) -> Step {
  require @allows(step)
  claim @all == changed(old @all, step) and @next_id >= old @next_id
  claim @allows(result) and changed(@all, result) == old @all

  // What's done to one draft doesn't change or lose another.
  claim every i, other in old @all {
    (i == step.at and step.change is not :insert(_)) or @all.has(other)
  }

  at = step.at
  if step.change is :insert(draft) | :replace(draft) { @next_id = max(@next_id, draft.id + 1) }
  back: Change = match step.change {
    :redraw(drawing) => :redraw(replace(edit @all[at].drawing, drawing))
    :solve(solution) => :solve(replace(edit @all[at].solution, solution))
    :rename(name) => :rename(replace(edit @all[at].name, name))
    :insert(draft) => {
      @all.insert(at, draft)
      :remove
    }
    :remove => :insert(@all.remove(at))
    :replace(draft) => :replace(replace(edit @all[at], draft))
  }

  Step { at, change: back }
}
