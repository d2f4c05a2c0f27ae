import ./helpers { plan_of }

test "painting moves the porter, replaces another mark, and rubs out the same one" {
  var plan = plan_of("@3# ..a")
  paint(edit plan, Square { x: 0, y: 1 }, :porter)
  paint(edit plan, Square { x: 1, y: 0 }, :block(4))
  paint(edit plan, Square { x: 2, y: 0 }, :wall)
  expect plan.text() == ".4. @.a"
}

test "resizing keeps the top left corner" {
  var plan = plan_of("@3# ..a")
  resize(edit plan, 2, 3)
  expect plan.text() == "@3 .. .."
}
