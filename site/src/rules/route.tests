import random
import ./helpers { moves_of, played, random_cellar }
import ./model { Model }

test "a route goes round ice and shelves, and over bays" {
  cellar = played("@3.#. .=.#. .a.#.")
  expect route_to(Square { x: 2, y: 0 }, cellar) == moves_of("DDRRUU")
  expect route_to(Square { x: each(1, 3, 4), y: 0 }, cellar) is none
}

// How many steps it takes to get to each square without pushing anything.
fn walking_distances(start: Model) -> Map<Int, Int> {
  var distances = Map<Int, Int>(), positions: List<Model> = [start]
  for steps in 0..start.floor.size {
    positions.retain(position => distances.get_or_insert(position.porter, steps) == steps)
    positions = Set.of(positions.flat_map(position => {
      "UDLR".bytes
        .filter_map(letter => position.after(letter))
        .filter(next => next.ice == start.ice)
    })).keys()
  }

  distances
}

test "a route is as short as any walk, pushes nothing, and is found whenever there's one" {
  var rng = random.new(each(0..100))
  (cellar, start) = random_cellar(30, edit rng)
  distances = walking_distances(start)
  for goal in cellar.room.squares() {
    route = route_to(goal, cellar)
    expect route?.size == distances.get(start.index(goal.x, goal.y))
    steps = route else continue
    var model = start
    for direction in steps {
      model = model.after(direction.letter[0]) else panic("a step was refused")
    }

    expect model.porter == start.index(goal.x, goal.y) and model.ice == start.ice
  }
}
