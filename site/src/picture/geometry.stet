// Where things go in the picture of a cellar. Each thing is drawn round the center of its square.
import random
import ../rules/grid { Square }
import ../rules/plan { max_side }
import ../rules/room { Room }

pub const square_size = 100

// The outer wall is deeper along the top, where its face shows.
const side_margin = 30
const top_margin = 70

pub data Frame { left: Int, top: Int, width: Int, height: Int }

pub fn frame_of(room: Room) -> Frame {
  Frame {
    left: -square_size / 2 - side_margin,
    top: -square_size / 2 - top_margin,
    width: room.width() * square_size + 2 * side_margin,
    height: room.height() * square_size + top_margin + side_margin,
  }
}

// The square at a point, which is given as fractions of the picture's width and height.
pub fn square_at(across: F64, down: F64, room: Room) -> Square {
  frame = frame_of(room)
  Square {
    x: nearest_center(F64(frame.left) + across * F64(frame.width)),
    y: nearest_center(F64(frame.top) + down * F64(frame.height)),
  }
}

fn nearest_center(position: F64) -> Int {
  (position / F64(square_size)).round().to_int_clamped(-1, max_side)
}

pub fn placement(square: Square) -> Text {
  "translate({square.x * square_size} {square.y * square_size})"
}

// A number below `kinds` that looks random, but is always the same for a square.
pub fn variety(square: Square, kinds: Int) -> Int {
  var rng = random.stream(square.x, square.y)
  rng.below(kinds)
}
