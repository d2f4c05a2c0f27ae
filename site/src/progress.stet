// The player's results, which the browser keeps.
import storage
import ./rules/campaign { levels }
import ./rules/scores { Scores }

live saved = storage.slot("scores", Scores())

pub fn best(cellar: Str) -> Int? { @saved.value.best.get(cellar) }

pub fn record(cellar: Str, moves: Int) { @saved.change(it => it.record(cellar, moves)) }

// The number of the first cellar that hasn't been solved.
pub fn first_unsolved() -> Int? {
  levels.find_where(level => best(level.name) is none).map(index => index + 1)
}
