import ./helpers { plan_of }

test "each symbol is read as its mark" {
  expect plan_of("#.~= @19a ...h").rows == [
    [:wall, :stone, :spill, :shelf],
    [:porter, :block(1), :block(9), :bay(1)],
    [:stone, :stone, :stone, :bay(8)],
  ]
}

test "a plan that's empty, ragged, misspelled or too large is refused" {
  text = each("", "@. ...", "@0", "@i", "@é", "@..........", "@ . . . . . . . . . .")
  expect Plan.parse(text, 5) is none
}

test "a cellar needs exactly one porter" {
  expect plan_of(".2a").cellar() is none
  expect plan_of("@2a@").cellar() is none
  expect plan_of("... .@.").cellar()?.porter == Square { x: 1, y: 1 }
}

test "a plan is written as it was read" {
  expect plan_of("#.~= @19a ...h").text() == "#.~= @19a ...h"
}
