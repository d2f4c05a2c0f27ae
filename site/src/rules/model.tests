// The game written a second time, plainly, from README.md. It shares no code with the real one, not
// even the grid or the reading of a plan, so that a slip in either shows as a disagreement.
import random { Rng }

// Each list has an item for every square, in reading order, with a border of wall.
pub data Model {
  width: Int,
  drying_time: Int,
  floor: List<u8>,
  ice: List<Int>,
  water: List<Int>,
  porter: Int,
}

pub fn Model.new(plan: Str, drying_time: Int) -> Model {
  rows = plan.words().list()
  width = rows[0].size + 2
  border = "#".repeat(width)
  floor = "{border}#{rows.join("##")}#{border}".into_bytes()
  Model {
    width,
    drying_time,
    ice: floor.map(symbol => if symbol.is_digit() { Int(symbol - '0') } else { 0 }),
    water: floor.map(symbol => if symbol == '~' { drying_time } else { 0 }),
    porter: floor.find('@') else panic("the plan has no porter"),
    floor,
  }
}

pub fn Model.index(self, x: Int, y: Int) -> Int { (y + 1) * @width + x + 1 }

fn Model.bay(self, at: Int) -> Int? {
  if @floor[at] is 'a'..='h' { Int(@floor[at] - 'a' + 1) } else { none }
}

fn Model.fits(self, at: Int, size: Int) -> Bool {
  @floor[at] != '#' and (@floor[at] != '=' or size <= 2) and size == (@bay(at) else size)
}

// The position after a move, which is one of the letters UDLR, or none if it's refused.
pub fn Model.after(self, letter: u8) -> Model? {
  step = match letter {
    'U' => -@width
    'D' => @width
    'L' => -1
    else => 1
  }

  porter = @porter + step
  if @floor[porter] is '#' | '=' { return none }
  var row = List<Int>(), end = porter
  while @ice[end] > 0 {
    if @bay(end) is not none or not @fits(end + step, @ice[end] - 1) { return none }
    row.push(end)
    end += step
  }

  var ice = copy @ice, water = @water.map(left => max(left - 1, 0))
  for from in row.reversed() {
    size = ice[from] - 1
    var at = from
    while at == from or @water[at] > 0 and @fits(at + step, size) and ice[at + step] == 0 {
      water[at] = @drying_time
      at += step
    }

    water[at] = @drying_time
    ice[from] = 0
    ice[at] = size
  }

  Model { ..self, ice, water, porter }
}

pub fn Model.is_solved(self) -> Bool {
  every at in 0..@ice.size { @bay(at) is none or @bay(at) == @ice[at] }
}

// Goes through every position that can be reached, however little ice it has left.
pub fn Model.fewest_moves(self) -> Int? {
  var seen = Set.of([self]), positions: List<Model> = [self], moves = 0
  while not positions.is_empty() {
    if positions.any(position => position.is_solved()) { return moves }
    positions = positions
      .flat_map(position => "UDLR".bytes.filter_map(letter => position.after(letter)))
      .filter(position => seen.add(position))
    moves += 1
  }

  none
}

// A plan of up to `squares` squares, with every kind of mark, and its drying time. The bays are put
// where some random moves left the blocks, since otherwise hardly any could be solved.
pub fn random_plan(squares: Int, edit rng: Rng) -> (Text, Int) {
  drying_time = rng.between(1, 12)
  width = rng.between(2, 6)
  size = width * min(squares / width, 6)
  var marks: List<u8> = ['@']
  for _ in 0..rng.between(1, 4) { marks.push(u8('0' + rng.between(1, rng.between(3, 9)))) }
  while marks.size < size { marks.push(".......~~~=#"[rng.below(12)]) }
  rng.shuffle(edit marks)

  var model = Model(plan_text(marks, width), drying_time)
  for _ in 0..rng.between(5, 40) { model = model.after("UDLR"[rng.below(4)]) else model }
  for i, edit mark in marks {
    ice = model.ice[model.index(i % width, i / width)]
    if mark is '.' | '~' and ice > 0 { mark = u8('a' + ice - 1) }
  }

  // One more bay, put anywhere, usually makes it impossible.
  if rng.below(4) == 0 or not marks.any(mark => mark is 'a'..='h') {
    if marks.find('.') is some(i) { marks[i] = u8('a' + rng.below(3)) }
  }

  (plan_text(marks, width), drying_time)
}

fn plan_text(marks: [u8], width: Int) -> Text {
  marks.chunks(width).map(row => row.utf8_lossy()).join(" ")
}
