import ./helpers { moves_of, played }

test "a route goes round ice and shelves, and over bays" {
  cellar = played("@3.#. .=.#. .a.#.")
  expect route_to(Square { x: 2, y: 0 }, cellar) == moves_of("DDRRUU")
  expect route_to(Square { x: each(1, 3, 4), y: 0 }, cellar) is none
}
