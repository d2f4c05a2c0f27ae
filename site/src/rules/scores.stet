// The player's best results, and the stars that they earn.
import json { Json }

pub const max_stars = 3

// The fewest moves in which each cellar has been solved, by the cellar's name. Other files can
// change them only by `record`.
pub type Scores { pub readonly best: Map<Text, Int> = Map() }
pub Scores is Json

pub fn Scores.new() -> Scores {
  claim result.best.is_empty()

  Scores {}
}

pub fn Scores.record(edit self, cellar: Str, moves: Int) {
  claim @best.get(cellar) == min(moves, (old @best).get(cellar) else moves)

  // No other cellar's result is changed, lost or invented.
  claim every other: Text {
    other == cellar or @best.get(other) == (old @best).get(other)
  }

  // Playing again never loses a result, or makes one worse.
  claim every name, earlier in old @best { @best.get(name) is some(now) and now <= earlier }

  @best[cellar] = min(moves, @best.get(cellar) else moves)
}

// Par earns three stars, and up to half as many moves again earns two.
pub fn stars_for(moves: Int, par: Int) -> Int {
  claim 1 <= result <= 3
  claim if par >= 0 {
    (result == 3) == (moves <= par) and (result >= 2) == (2 * moves <= 3 * par)
  }

  if moves <= par { max_stars } else if moves <= par + par / 2 { 2 } else { 1 }
}

expect [9, 10, 11, 15, 16].map(moves => stars_for(moves, 10)) == [3, 3, 2, 2, 1]
