// The picture in words, for a screen reader.
import ../rules/cellar { Cellar }
import ../rules/grid { Square }

pub fn narrate(cellar: Cellar) -> Text {
  rows = List.filled_by(cellar.room.height(), y => {
    squares = List.filled_by(cellar.room.width(), x => contents(cellar, Square { x, y }))
    "Row {y + 1}: {squares.join(", ")}."
  })

  rows.join(" ")
}

fn contents(cellar: Cellar, square: Square) -> Text {
  var words = List<Text>()
  if cellar.porter == square { words.push("porter") }
  if cellar.block_at(square) is some(block) { words.push("ice {block.size}") }
  match cellar.room.tile(square) {
    :wall => words.push("wall")
    :shelf => words.push("shelf")
    :bay(size) => words.push("bay {size}")
    :stone => {}
  }

  if cellar.water.is_wet(square) { words.push("wet for {cellar.water.moves_left(square)}") }
  if words.is_empty() { "stone" } else { words.join(" ") }
}
