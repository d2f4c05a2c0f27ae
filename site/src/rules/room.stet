// The parts of a cellar that never change: its walls, shelves and bays.
import ./grid { Square }

pub const max_layers = 9

// The largest block that fits under a shelf.
pub const shelf_clearance = 2

pub type Layers = Int where 0 <= it <= max_layers
pub type Tile = wall | stone | shelf | bay(size: Layers)

// Whether a block of this size may be on the tile.
pub fn Tile.admits(self, size: Int) -> Bool {
  match self {
    :wall => false
    :stone => true
    :shelf => size <= shelf_clearance
    :bay(marked) => size == marked
  }
}

pub fn Tile.is_walkable(self) -> Bool { self is :stone | :bay(_) }

pub data Room { rows: List<List<Tile>> }

pub fn Room.width(self) -> Int { @rows.first()?.size else 0 }
pub fn Room.height(self) -> Int { @rows.size }
pub fn Room.is_rectangle(self) -> Bool { @rows.all(row => row.size == @width()) }

// Everything outside the room is wall.
pub fn Room.tile(self, square: Square) -> Tile {
  row = @rows.get(square.y) else return :wall
  row.get(square.x) else :wall
}

// Every square, in reading order.
pub fn Room.squares(self) -> List<Square> {
  var squares = List<Square>()
  for y, row in @rows {
    for x in 0..row.size { squares.push(Square { x, y }) }
  }

  squares
}

// Tiles that turned everything away would keep the cellar's other rules, but not this one.
pub proof fn what_fits_is_let_in(size: Layers) {
  claim Tile.stone.admits(size) and Tile.bay(size).admits(size)
  claim Tile.shelf.admits(size) == (size <= 2)
  claim Tile.stone.is_walkable() and Tile.bay(size).is_walkable()
}
