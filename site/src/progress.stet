// The player's results and unfinished attempts, which the browser keeps.
import storage
import ./rules/campaign { levels }
import ./rules/grid { Direction, parse_moves, spell }
import ./rules/scores { Scores }

live saved = storage.slot("scores", Scores())

pub fn best(cellar: Str) -> Int? { @saved.value.best.get(cellar) }

pub fn record(cellar: Str, moves: Int) { @saved.change(it => it.record(cellar, moves)) }

// Each cellar's moves have a key of their own, so that a move needn't save every other cellar's.
fn moves_key(cellar: Str) -> Text { "unfinished/{cellar}" }

pub fn unfinished(cellar: Str) -> List<Direction> {
  letters = Storage.get(:local, moves_key(cellar)) else return []
  parse_moves(letters) else []
}

// If the browser won't keep them, play goes on. A notice at every move would only be in the way.
pub fn set_unfinished(cellar: Str, moves: [Direction]) {
  _ = Storage.set(:local, moves_key(cellar), if moves.is_empty() { none } else { spell(moves) })
}

// The number of the first cellar that hasn't been solved.
pub fn first_unsolved() -> Int? {
  levels.find_where(level => best(level.name) is none).map(index => index + 1)
}
