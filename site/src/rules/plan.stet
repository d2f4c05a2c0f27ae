// A plan is a cellar's starting position, with one mark for each square. As text, its rows are
// separated by white space:
//
//     #  wall     =  shelf     1 to 9  a block of that size
//     .  stone    @  porter    a to h  a bay for size 1 to 8
//     ~  spill
import ./cellar { Cellar }
import ./grid { Square }
import ./ice { Block }
import ./room { Layers, Room, Tile }
import ./water { DryingTime, Water }

// A larger cellar wouldn't be legible on a phone.
pub const max_side = 10

pub type Mark = wall | stone | spill | shelf | porter | block(size: Layers) | bay(size: Layers)
pub data Plan { rows: List<List<Mark>>, drying_time: DryingTime }

fn Mark.parse(symbol: u8) -> Mark? {
  match symbol {
    '#' => :wall
    '.' => :stone
    '~' => :spill
    '=' => :shelf
    '@' => :porter
    '1'..='9' => :block(symbol - '0')
    'a'..='h' => :bay(symbol - 'a' + 1)
    else => none
  }
}

fn Mark.symbol(self) -> Text {
  match self {
    :wall => "#"
    :stone => "."
    :spill => "~"
    :shelf => "="
    :porter => "@"
    :block(size) => "{size}"
    :bay(size) => "{Char(u8('a' + size - 1))}"
  }
}

fn Mark.tile(self) -> Tile {
  match self {
    :wall => :wall
    :shelf => :shelf
    :bay(size) => :bay(size)
    :stone | :spill | :porter | :block(_) => :stone
  }
}

// This is none unless the text is a rectangle of marks that isn't too large.
pub fn Plan.parse(text: Str, drying_time: DryingTime) -> Plan? {
  var rows = List<List<Mark>>()
  for line in text.words() {
    var row = List<Mark>()
    for symbol in line.bytes { row.push(try Mark.parse(symbol)) }
    rows.push(row)
  }

  width = (try rows.first()).size
  if max(width, rows.size) > max_side or rows.any(row => row.size != width) { return none }
  Plan { rows, drying_time }
}

pub fn Plan.text(self) -> Text {
  @rows.map(row => row.map(mark => mark.symbol()).join("")).join(" ")
}

pub fn Plan.mark(self, square: Square) -> Mark { @rows[square.y][square.x] }

pub fn Plan.room(self) -> Room {
  Room { rows: @rows.map(row => row.map(mark => mark.tile())) }
}

pub fn Plan.squares_marked(self, mark: Mark) -> List<Square> {
  @room().squares().filter(square => @mark(square) == mark)
}

pub fn Plan.blocks(self) -> List<Block> {
  @room()
    .squares()
    .filter_map(at => if @mark(at) is :block(size) { some(Block { at, size }) } else { none })
}

pub fn Plan.water(self) -> Water {
  var water = Water(@drying_time)
  water.soak(@squares_marked(:spill))
  water
}

// This is none unless there's exactly one porter.
pub fn Plan.cellar(self) -> Cellar? {
  [porter] = @squares_marked(:porter) else return none
  Cellar.of(@room(), porter, @blocks(), @water())
}

// The plan of a cellar in which no move has been made.
pub fn Plan.of(start: Cellar) -> Plan {
  rows = List.filled_by(
    start.room.height(),
    y => List.filled_by(start.room.width(), x => mark_at(Square { x, y }, start)),
  )

  Plan { rows, drying_time: start.water.drying_time }
}

fn mark_at(square: Square, start: Cellar) -> Mark {
  if start.porter == square { return :porter }
  if start.block_at(square) is some(block) { return :block(block.size) }
  match start.room.tile(square) {
    :wall => :wall
    :shelf => :shelf
    :bay(size) => :bay(size)
    :stone => if start.water.is_wet(square) { :spill } else { :stone }
  }
}
