import random
import ./helpers { plan_of }
import ./model { random_plan }

test "each symbol is read as its mark" {
  expect plan_of("#.~= @19a ...h").rows == [
    [:wall, :stone, :spill, :shelf],
    [:porter, :block(1), :block(9), :bay(1)],
    [:stone, :stone, :stone, :bay(8)],
  ]
}

test "a plan that's empty, ragged, misspelled or too large is refused" {
  text = each("", "@. ...", "@0", "@i", "@é", "@..........", "@ . . . . . . . . . .")
  expect Plan.parse(text, 5) is none
}

test "a cellar needs exactly one porter" {
  expect plan_of(".2a").cellar() is none
  expect plan_of("@2a@").cellar() is none
  expect plan_of("... .@.").cellar()?.porter == Square { x: 1, y: 1 }
}

test "a plan is written as it was read" {
  expect plan_of("#.~= @19a ...h").text() == "#.~= @19a ...h"
}

// Links and the workshop's draft both hold a plan as text.
test "every mark that the workshop can paint is read back as itself, in the largest plan" {
  marks: List<Mark> = List.filled_by(9, i => Mark.block(i + 1))
    + List.filled_by(8, i => Mark.bay(i + 1))
    + [:wall, :stone, :spill, :shelf, :porter]
  rows = List.filled_by(10, y => List.filled_by(10, x => marks[(y * 10 + x) % marks.size]))
  plan = Plan { rows, drying_time: 12 }
  expect Plan.parse(plan.text(), 12) == plan
}

test "a cellar gives back the plan that it was made from" {
  var rng = random.new(each(0..200))
  (text, drying_time) = random_plan(24, edit rng)
  plan = plan_of(text, drying_time)
  expect plan.cellar().map(cellar => Plan.of(cellar)) == plan
}
