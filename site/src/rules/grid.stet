// Squares, and the four ways to go from one.

// The letter is how a solution is written down.
pub table Direction | letter: Str {
  up                | "U"
  down              | "D"
  left              | "L"
  right             | "R"
}

pub fn Direction.opposite(self) -> Direction {
  match self {
    :up => :down
    :down => :up
    :left => :right
    :right => :left
  }
}

// Columns count from the left, and rows from the top.
pub data Square { x: Int, y: Int }

pub fn Square.next(self, direction: Direction) -> Square {
  match direction {
    :up => Square { x: @x, y: @y - 1 }
    :down => Square { x: @x, y: @y + 1 }
    :left => Square { x: @x - 1, y: @y }
    :right => Square { x: @x + 1, y: @y }
  }
}

// Whether going straight on from `start` leads here, in one step or more.
pub fn Square.is_ahead_of(self, start: Square, direction: Direction) -> Bool {
  match direction {
    :up => @x == start.x and @y < start.y
    :down => @x == start.x and @y > start.y
    :left => @y == start.y and @x < start.x
    :right => @y == start.y and @x > start.x
  }
}

// Whether this is on the straight path between two squares, which includes both of them.
pub fn Square.is_on_path(self, from: Square, to: Square) -> Bool {
  min(from.x, to.x) <= @x <= max(from.x, to.x) and min(from.y, to.y) <= @y <= max(from.y, to.y)
}

pub fn Square.distance_to(self, other: Square) -> Int {
  (@x - other.x).abs() + (@y - other.y).abs()
}

// The squares from one to another in the same row or column, including both.
pub fn path(from: Square, to: Square) -> List<Square> {
  require from.x == to.x or from.y == to.y
  claim every square: Square { result.has(square) == square.is_on_path(from, to) }

  var squares: List<Square> = [from], at = from
  while at != to {
    invariant at.is_on_path(from, to)
    invariant every square: Square { squares.has(square) == square.is_on_path(from, at) }

    at = Square { x: at.x + (to.x - at.x).clamp(-1, 1), y: at.y + (to.y - at.y).clamp(-1, 1) }
    squares.push(at)
  }

  squares
}

pub fn spell(moves: [Direction]) -> Text { moves.map(direction => direction.letter).join("") }

pub fn parse_moves(letters: Str) -> List<Direction>? {
  var moves = List<Direction>()
  for letter in letters.bytes {
    moves.push(try Direction.all.first_where(direction => direction.letter[0] == letter))
  }

  moves
}
