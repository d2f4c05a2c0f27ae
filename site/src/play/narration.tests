import ../rules/helpers { played }

test "each square is told, row by row" {
  expect narrate(played("@3= #.b", "R"))
    == "Row 1: stone, porter wet for 5, ice 2 shelf wet for 5. Row 2: wall, stone, bay 2."
}
