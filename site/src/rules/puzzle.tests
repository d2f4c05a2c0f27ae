import ./helpers { moves_of, played }

test "a cellar is issued with moves that solve it" {
  expect issue(played(".@3.a"), moves_of("LRRR"))?.par() == 4
}

test "a cellar isn't issued if the moves stop short, or any of them is refused" {
  expect issue(played(".@3.a"), moves_of(each("", "R", "URR", "RRR"))) is none
}

test "a cellar isn't issued with a solution that only works if a refused move is skipped" {
  expect issue(played(".@3.a"), moves_of(each("RUR", "RRU"))) is none
}

test "a cellar with nothing to deliver isn't issued" { expect issue(played("@3."), []) is none }
