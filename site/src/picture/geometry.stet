// Where things go in the picture of a cellar. Each thing is drawn round the center of its square.
import random
import ../rules/grid { Square }
import ../rules/room { Room }

pub const square_size = 100

// The outer wall is deeper along the top, where its face shows.
const side_margin = 30
const top_margin = 70

pub data Frame { left: Int, top: Int, width: Int, height: Int }

pub fn frame_of(room: Room) -> Frame {
  Frame {
    left: -square_size / 2 - side_margin,
    top: -square_size / 2 - top_margin,
    width: room.width() * square_size + 2 * side_margin,
    height: room.height() * square_size + top_margin + side_margin,
  }
}

pub fn placement(square: Square) -> Text {
  "translate({square.x * square_size} {square.y * square_size})"
}

// A number below `kinds` that looks random, but is always the same for a square.
pub fn variety(square: Square, kinds: Int) -> Int {
  var rng = random.stream(square.x, square.y)
  rng.below(kinds)
}
