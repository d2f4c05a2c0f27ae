// Makes new cellars. It furnishes a room, looks for pushes that get the ice a long way for few
// layers, and marks bays where it ends up. The solver then says whether that makes a good puzzle.
import random { Rng }
import ./cellar { Cellar }
import ./grid { Direction }
import ./ice { Block }
import ./plan { Mark, Plan }
import ./puzzle { Proposal, Puzzle, replay }
import ./route { route_to }
import ./solver { solve }

const max_candidates = 1000

// Candidates with three blocks seldom pass, so after this many it settles for two.
const ambitious_candidates = 120

// How many positions are kept after each round of pushes.
const beam_width = 12

// Candidates that take more positions than this to solve are dropped, to keep the wait short.
const candidate_search_limit = 4000

// The same seed always gives the same cellar, and has to go on doing so, since best results are
// filed under it. pinned/generated.txt has a sample.
export fn generate(seed: Int) -> Proposal? {
  var rng = random.new(seed)
  for tried in 0..max_candidates {
    blocks = if tried < ambitious_candidates { 3 } else { 2 }
    proposal = candidate(blocks, edit rng) else continue
    if proposal.issued() is some(puzzle) and is_worth_playing(puzzle) { return proposal }
  }

  none
}

fn candidate(blocks: Int, edit rng: Rng) -> Proposal? {
  var plan = furnish(blocks, edit rng)
  start = try plan.cellar()
  end = try explore(start, 5 + blocks, edit rng)
  arrivals = best_traveled(start, end).filter(block => plan.mark(block.at) == :stone)
  if not is_out_of_dry_reach(try arrivals.first(), start) { return none }
  bays = min(arrivals.size, blocks - 1)
  for block in arrivals[..bays] { plan.rows[block.at.y][block.at.x] = :bay(block.size) }

  cellar = try plan.cellar()
  :solvable(solution) = solve(cellar, candidate_search_limit) else return none
  Proposal { plan, solution }
}

// A room with a porter and ice, but no bays yet. A small block, which is there to be spent, starts
// in the same row as a large one, and that row is clear.
fn furnish(blocks: Int, edit rng: Rng) -> Plan {
  (width, height) = (between(7, 8, edit rng), between(4, 5, edit rng))
  var runway: List<Mark> = [:block(between(2, 3, edit rng)), :block(between(4, 7, edit rng))]
  runway.grow_by(width - 4, :stone)
  rng.shuffle(edit runway)

  var marks: List<Mark> = [:porter]
  for _ in 2..blocks { marks.push(:block(between(3, 6, edit rng))) }
  marks.grow_by(between(1, 2, edit rng), :shelf)
  marks.grow_by(width * height / 5, :wall)
  marks.grow_by(width * (height - 1) - marks.size, :stone)
  rng.shuffle(edit marks)

  var rows = marks.chunks(width).map(row => copy row)
  runway.insert(0, :stone)
  runway.push(:stone)
  rows.insert(rng.below(height), runway)
  Plan { rows, drying_time: between(7, 9, edit rng) }
}

// Stet promises that `below` and `shuffle` give the same numbers in every release, but not that
// `Rng.between` does.
fn between(low: Int, high: Int, edit rng: Rng) -> Int { low + rng.below(high - low + 1) }

// The position, within some number of pushes, in which the ice has gained the most by skating.
fn explore(start: Cellar, pushes: Int, edit rng: Rng) -> Cellar? {
  var beam: List<Cellar> = [start], leaders = List<Cellar>()
  for _ in 0..pushes {
    beam = beam.flat_map(cellar => every_push(cellar))
    rng.shuffle(edit beam)
    beam.sort_by(cellar => -skating(start, cellar))
    beam.truncate(min(beam.size, beam_width))
    if beam.first() is some(leader) { leaders.insert(0, leader) }
  }

  leaders.max_by(cellar => skating(start, cellar))
}

fn every_push(cellar: Cellar) -> List<Cellar> {
  cellar.blocks.filter(block => not block.is_melted()).flat_map(block => {
    Direction.all.filter_map(direction => after_pushing(block, direction, cellar))
  })
}

fn after_pushing(block: Block, direction: Direction, cellar: Cellar) -> Cellar? {
  route = try route_to(block.at.next(direction.opposite()), cellar)
  replay(cellar, route + [direction])
}

// The blocks that moved and survived, starting with the one that got farthest for what it lost.
fn best_traveled(start: Cellar, end: Cellar) -> List<Block> {
  var travelers = List<(Int, Block)>()
  for i, block in end.blocks {
    was = start.blocks[i]
    if block != was and not block.is_melted() { travelers.push((free_squares(was, block), block)) }
  }

  travelers.sorted_by(traveler => -traveler.0).map(traveler => traveler.1)
}

// How much farther a block has gone than its lost layers would take it on dry stone.
fn free_squares(before: Block, after: Block) -> Int {
  before.at.distance_to(after.at) - (before.size - after.size)
}

fn is_out_of_dry_reach(goal: Block, start: Cellar) -> Bool {
  start.blocks.all(block => free_squares(block, goal) > 0)
}

// The free squares that the surviving blocks have gained between two positions.
fn skating(before: Cellar, after: Cellar) -> Int {
  var squares = 0
  for i, block in after.blocks {
    if not block.is_melted() { squares += max(free_squares(before.blocks[i], block), 0) }
  }

  squares
}

fn squares_skated(puzzle: Puzzle) -> Int {
  moves = puzzle.solution
  List
    .filled_by(moves.size, i => skating(puzzle.after(moves[..i]), puzzle.after(moves[..i + 1])))
    .sum()
}

// The shortest solution has to be fairly long, to skate, and to have a use for every block.
fn is_worth_playing(puzzle: Puzzle) -> Bool {
  end = puzzle.after(puzzle.solution)
  puzzle.par() >= 16
    and squares_skated(puzzle) >= 3
    and every i, block in puzzle.start.blocks { end.blocks[i] != block }
}
