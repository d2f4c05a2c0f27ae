// Holds each numbered cellar's tip up to what happens in its solution.
import ./campaign { Level, levels }
import ./grid { Direction, Square, path }
import ./helpers { moves_of, played }
import ./puzzle { Puzzle, replay }

// One block's part in a push. As in the tips, a block goes by the size that it starts at.
// `trails` has the block that last wetted each square that it skated over.
data Slide { block: Int, move: Int, direction: Direction, squares: List<Square>, trails: List<Int> }

const spill = 0

fn slides_in(puzzle: Puzzle) -> List<Slide> {
  var slides = List<Slide>()
  for move, direction in puzzle.solution {
    before = puzzle.after(puzzle.solution[..move])
    for i, after in puzzle.after(puzzle.solution[..move + 1]).blocks {
      if after == before.blocks[i] { continue }
      squares = path(before.blocks[i].at, after.at)
      trails = squares[1..squares.size - 1].map(square => {
        slides.last_where(it => it.move < move and it.squares.has(square))?.block else spill
      })

      slides.push(Slide { block: puzzle.start.blocks[i].size, move, direction, squares, trails })
    }
  }

  slides
}

fn pushes(slides: [Slide], block: Int) -> Int { slides.count(it => it.block == block) }

fn skates(slides: [Slide], block: Int, on_trail_of: Int) -> Bool {
  slides.any(it => it.block == block and it.trails.has(on_trail_of))
}

// How far the ice goes before each time that it turns.
fn runs(slides: [Slide]) -> List<Int> {
  var lengths = List<Int>()
  for i, slide in slides {
    if i == 0 or slide.direction != slides[i - 1].direction { lengths.push(0) }
    lengths[lengths.size - 1] += slide.squares.size - 1
  }

  lengths
}

fn is_stopped_by_a_block(slide: Slide, puzzle: Puzzle) -> Bool {
  end = slide.squares[slide.squares.size - 1]
  puzzle.after(puzzle.solution[..slide.move]).water.is_wet(end)
    and puzzle.after(puzzle.solution[..slide.move + 1]).block_at(end.next(slide.direction))
      is not none
}

fn is_solved_by(letters: Str, plan: Str, level: Level) -> Bool {
  replay(played(plan, drying_time: level.drying_time), moves_of(letters))?.is_solved() == true
}

fn needs_block(size: Int, level: Level) -> Bool {
  not is_solved_by(level.solution, level.plan.replace("{size}", "."), level)
}

// A tip that's new or reworded isn't true until it has a line here.
fn has_true_tip(level: Level) -> Bool {
  puzzle = level.puzzle()
  (start, slides) = (puzzle.start, slides_in(puzzle))
  (blocks, orders) = (start.blocks.size, start.sizes_wanted())
  uses_shelf = slides.any(it => it.squares.any(square => start.room.tile(square) == :shelf))

  match level.tip {
    "Every push melts one layer. The bay wants a 2, so this 5 has three pushes in it." =>
      orders == [2] and pushes(slides, 5) == 3
    "A bay turns away anything but its own size. Melt this block down on a detour." =>
      slides.size > start.blocks[0].at.distance_to(start.empty_bays()[0].at)
    "Ice skates over water for a single layer. Hurry, though: the puddles are drying." =>
      skates(slides, 3, spill) and not is_solved_by("UDUD{level.solution}", level.plan, level)
    "A block wets the floor as it goes, and it can skate on its own trail." => skates(slides, 6, 6)
    "The 4 can't make it over dry stone. Nobody ordered the 2." =>
      skates(slides, 4, 2) and needs_block(2, level) and orders.size == 1
    "Ice fits under a shelf if the push leaves it at size 2 or less. You never do." => uses_shelf
    "Blocks that touch move together, and each one loses a layer." =>
      Set.of(slides.map(it => it.move)).size < slides.size
    "Water isn't always your friend. Pace about, and it will go." => puzzle.after(
      puzzle.solution[..slides[0].move]
    ).water
        .puddles()
        .is_empty()
      and not start.water.puddles().is_empty()
    "Sometimes a block has to slide away from its bay to get a run at it." =>
      start.empty_bays()[0].at.x == 0 and slides.any(it => it.block == 7 and it.direction == :right)
    "The 7 has only two layers to spare, and the clock is short." =>
      orders == [5] and pushes(slides, 7) == 2

    // Each run is longer than the last one that went the same way.
    "One block, one floor, and a longer run each time." =>
      blocks == 1 and runs(slides) == [1, 3, 3, 4]
    "Lay the water where the big block will need it, and then get behind it." =>
      skates(slides, 7, 7)
    "Small ice can go where you can't." => uses_shelf
    "No block is spare here, so they'll have to share their water." =>
      blocks == orders.size and skates(slides, 7, 5) and skates(slides, 5, 7)
    "A skating block stops when it meets another." =>
      slides.any(it => not it.trails.is_empty() and is_stopped_by_a_block(it, puzzle))
    "Spend the small blocks, so that the large one arrives almost whole." =>
      skates(slides, 7, 4) and needs_block(4, level) and pushes(slides, 7) == 2
    "Every block has a bay. The question is which." => blocks == orders.size
    "Both orders are large, so let each big block skate on the other's trail." =>
      orders == [3, 4] and skates(slides, 7, 6) and skates(slides, 6, 7)
    "The same trail can carry ice both ways." => [Direction.left, :right].all(way => {
      slides.any(it => it.direction == way and it.trails.size > 0 and it.squares[0].y == 4)
    })
    "Three bays, four blocks, and everything that you've learned." =>
      orders.size == 3 and blocks == 4
    else => false
  }
}

test "every tip is true of its cellar's solution" {
  expect levels.filter(level => not has_true_tip(level)).map(level => level.name) == []
}
