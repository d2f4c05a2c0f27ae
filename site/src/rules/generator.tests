test "each seed gives a cellar that needs water, and whose solution spends a spare block" {
  set_time_limit(2m)
  puzzle = generate(each(0..40))?.issued() else panic("no cellar was found")
  expect puzzle.start.blocks.size > puzzle.start.sizes_wanted().size
  expect puzzle.par() >= 16 and squares_skated(puzzle) >= 3
  end = puzzle.after(puzzle.solution)
  for i, block in puzzle.start.blocks { expect end.blocks[i].size < block.size }
}

test "the seed alone decides the cellar" {
  expect generate(7)?.solution == generate(7)?.solution
  expect generate(7)?.solution != generate(8)?.solution
}
