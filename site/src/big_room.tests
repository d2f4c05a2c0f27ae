// A room that's so open that the foreman gives up on it, for the page tests that need him to.
import ./rules/helpers { moves_of, plan_of }
import ./rules/puzzle { Proposal }
import ./shared { link_to }

const rows = """
  @.........
  ..........
  ..9.....c.
  ..........
  ..........
  .c.....9..
  ..........
  ..9.....c.
  ..........
  ..........
  """

pub const big_plan = plan_of(rows, drying_time: 9)

// The second solution makes the same pushes as the first, and wanders between them.
pub const in_28 = "DDRRRRRRRDRDDLLLLLLDLDRRRRRR"
pub const in_42 = "RRRLLLDDRRRRRRRUUDDDRDDLLLLLLRRLLDLDRRRRRR"

pub fn big_link() -> Text {
  "{link_to(Proposal { plan: big_plan, solution: moves_of(in_28) })}"
}
