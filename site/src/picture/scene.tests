import random { Rng }
import test_tabs { BoundingBox, BrowserTab, css, open_tab }
import ../reading { drawn, play }
import ../rules/attempt { Attempt }
import ../rules/grid { Square, spell }
import ../rules/helpers { plan_of }
import ../rules/model { random_plan }
import ../rules/puzzle { Proposal }
import ../rules/solver { solve }
import ../shared { link_to }

with test_tabs

// Random moves in a random cellar, which end with this block under a shelf.
fn shelved_block(edit rng: Rng) -> (Proposal, Attempt, Block)? {
  (text, drying_time) = random_plan(12, edit rng)
  plan = plan_of(text, drying_time)
  :solvable(solution) = solve(try plan.cellar(), 1000) else return none
  proposal = Proposal { plan, solution }
  var attempt = Attempt(try proposal.issued()?.start)
  for _ in 0..rng.below(30) {
    attempt.move(Direction.all[rng.below(4)]) catch _ { continue }
    if attempt.cellar.is_solved() { return none }
  }

  block = try plan.squares_marked(:shelf).filter_map(at => attempt.cellar.block_at(at)).first()
  (proposal, attempt, block)
}

// Each text on a square, apart from its drying count, with where it is in the window.
fn sizes_on(tab: BrowserTab, square: Square) -> List<(Text, BoundingBox)> {
  stone = tab.bounding_box(css("#board [transform='{placement(square)}'] > .stone"))
  sizes = css("#board :not(.countdown) > text")
  (texts, boxes) = (tab.texts(sizes), tab.bounding_boxes(sizes))
  List.filled_by(texts.size, i => (texts[i], boxes[i])).filter(((_, box)) => box.overlaps(stone))
}

test "wherever a block is under a shelf, its size is the only one there, and nothing is over it" {
  set_time_limit(2m)
  (seed, is_landed_on) = (each(0..6), each(false, true))
  var rng = random.new(seed)
  loop {
    (proposal, attempt, block) = shelved_block(edit rng) else continue

    // In half of the cases, the next push could leave another block in its place.
    if attempt.forecast().any(landing => landing.at == block.at) != is_landed_on { continue }

    tab = open_tab("{link_to(proposal)}")
    tab.set_reduced_motion(true)
    play(tab, spell(attempt.moves))
    sizes = sizes_on(tab, block.at)
    expect sizes.map(size => size.0) == ["{block.size}"]
    drawn_later = tab.bounding_boxes(css("#board .block ~ :not(.block)"))
    expect not drawn_later.any(box => box.overlaps(sizes[0].1))
    expect drawn(tab, "shelf").has("{block.at.x + 1},{block.at.y + 1}")
    return
  }
}
