import ./campaign { levels }
import ./helpers { moves_of }

fn advice_after(letters: Str, limit: Int = 10_000) -> Advice {
  advise(levels[0].puzzle(), moves_of(letters), limit)
}

test "a hint goes as far as the next push, on the issued solution or off it" {
  expect advice_after("") == :go(moves_of("RR"))
  expect advice_after("RRRU") == :go(moves_of("RD"))
  expect advice_after("RRRL") is :go([_, _, _, :down])
}

test "a lost cellar is traced back to the move that lost it" {
  expect advice_after("RRRR") == :go_back(1)
  expect advice_after("RDRULRLRL") == :go_back(6)
}

test "a search that gives up doesn't call the cellar lost" {
  expect advice_after("D", limit: 1) == :unsure
}
