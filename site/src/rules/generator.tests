test "each seed gives a cellar that needs water, and whose solution spends a spare block" {
  set_time_limit(2m)
  puzzle = generate(each(0..40))?.issued() else panic("no cellar was found")
  expect puzzle.start.blocks.size > puzzle.start.sizes_wanted().size
  expect puzzle.par() >= 16 and squares_skated(puzzle) >= 3
  end = puzzle.after(puzzle.solution)
  for i, block in puzzle.start.blocks { expect end.blocks[i].size < block.size }
}

test "the seed alone decides the cellar" {
  expect generate(7)?.solution == generate(7)?.solution
  expect generate(7)?.solution != generate(8)?.solution
}

// Each line has a seed, and its cellar's drying time and plan. A date's seed is its digits.
const pinned: Str = embed "pinned/generated.txt"

// Best results are filed under the date or the number, so if this fails, mend the generator and
// leave the list as it is. The cause may be in the solver, the routes or the rules, which all steer
// the generator.
test "each date and number still gives the cellar that its best result was for" {
  set_time_limit(2m)
  line = pinned.lines()[each(0..60)]
  seed = line.cut(' ').0.to_int() else panic("the line has no seed")
  plan = generate(seed)?.plan else panic("no cellar was found")
  expect "{seed} {plan.drying_time} {plan.text()}" == line
}
