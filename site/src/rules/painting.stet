// The edits that the workshop makes to a plan.
import ./grid { Square }
import ./plan { Mark, Plan }
import ./water { DryingTime }

pub type Edit = paint(Square, Mark) | resize(width: Size, height: Size) | dry_in(DryingTime) | clear

// This is none if the edit paints outside the plan, which another tab may have just cut smaller.
pub fn edited(take plan: Plan, change: Edit) -> Plan? {
  var next = plan
  match change {
    :paint(square, _) if not next.room().squares().has(square) => return none
    :paint(square, mark) => paint(edit next, square, mark)
    :resize(width, height) => resize(edit next, width, height)
    :dry_in(moves) => next.drying_time = moves
    :clear => for edit row in next.rows { row.fill(:stone) }
  }

  next
}

// Painting a mark over itself rubs it out, and painting the porter moves him.
fn paint(edit plan: Plan, square: Square, mark: Mark) {
  is_rubbing_out = plan.mark(square) == mark
  if mark == :porter {
    for earlier in plan.squares_marked(:porter) { plan.rows[earlier.y][earlier.x] = :stone }
  }

  plan.rows[square.y][square.x] = if is_rubbing_out { :stone } else { mark }
}

// Cuts the plan off, or extends it with stone, on the right and at the bottom.
fn resize(edit plan: Plan, width: Size, height: Size) {
  plan.rows = List.filled_by(
    height,
    y => List.filled_by(width, x => plan.rows.get(y)?.get(x) else Mark.stone),
  )
}
