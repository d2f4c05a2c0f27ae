import random
import ./helpers { played, random_cellar }

fn wetness(cellar: Cellar) -> Text {
  cellar.room.squares().map(square => "{cellar.water.moves_left(square)}").join("")
}

fn sizes(cellar: Cellar) -> Text {
  cellar.room.squares().map(square => "{cellar.block_at(square)?.size else 0}").join("")
}

test "a push wets its whole path, and walking dries it" {
  expect wetness(played(".@5~~..~", "R")) == "00555504"
  expect wetness(played(".@5~~..~", "RLL")) == "00333302"
}

test "water that shows 1 is still slick for the next move, and not for the one after" {
  expect sizes(played("@.5~~.", "RR", 2)) == "000004"
  expect sizes(played("@.5~~.", "RR", 1)) == "000400"
}

test "a block doesn't skate on a trail that the same push lays" {
  expect sizes(played("@45~~..", "R")) == "0030040"
  expect sizes(played("@45~~..", "RR")) == "0000240"
}

test "a block that melts away leaves only water" {
  cellar = played("@1..", "RR")
  expect sizes(cellar) == "0000" and wetness(cellar) == "0440"
}

test "a bay turns away a block that's too large or too small" {
  expect played("@4b", "R") fails Obstacle.stops_block(:bay(2), 3)
  expect played("@2b", "R") fails Obstacle.stops_block(:bay(2), 1)
  expect sizes(played("@4~~b", "R")) == "00030"
  expect sizes(played("@3~~b", "R")) == "00002"
}

test "a delivered block stays, even at the end of a row" {
  expect played("@3b.", "RR") fails Obstacle.delivered_block
  expect played("@53b.", "RR") fails Obstacle.stops_block(:bay(2), 3)
  expect played("@43b.", "RR") fails Obstacle.delivered_block
}

test "small blocks pass under a shelf, but large ones and the porter don't" {
  expect sizes(played("@3=.", "R")) == "0020"
  expect played("@4=.", "R") fails Obstacle.stops_block(:shelf, 3)
  expect played("@3=.", "RR") fails Obstacle.stops_porter(:shelf)
  expect sizes(played("@43=.", "RR")) == "00021"
}

test "a cellar is solved once every bay is filled, whatever ice is left" {
  half_done = played("a2@3b9", "L")
  expect half_done.sizes_wanted() == [2] and not half_done.is_solved()
  expect played("a2@3b9", "LRR").is_solved()
}

test "there's no cellar with a ragged room, or with anything where it can't be" {
  room = Room { rows: [[:stone, :shelf], [:stone, :wall]] }
  (stone, shelf, wall) = (Square { x: 0, y: 0 }, Square { x: 1, y: 0 }, Square { x: 1, y: 1 })
  expect Cellar.of(room, stone, [Block { at: shelf, size: 2 }], Water(5)) is not none
  expect Cellar.of(room, stone, [Block { at: shelf, size: 3 }], Water(5)) is none
  expect Cellar.of(room, stone, [Block { at: stone, size: 2 }], Water(5)) is none
  expect Cellar.of(room, shelf, [], Water(5)) is none
  expect Cellar.of(Room { rows: [[:stone], [:stone, :stone]] }, stone, [], Water(5)) is none

  var water = Water(5)
  water.soak([wall])
  expect Cellar.of(room, stone, [], water) is none
}

test "random moves in a random cellar go as they do in the model" {
  var rng = random.new(each(0..500))
  (start, first_model) = random_cellar(30, edit rng)
  var cellar = start, model = first_model
  for _ in 0..80 {
    direction = Direction.all[rng.below(4)]
    (next, next_model) = (cellar.moved(direction), model.after(direction.letter[0]))
    expect (next is none) == (next_model is none)
    cellar = next else cellar
    model = next_model else model

    expect model.index(cellar.porter.x, cellar.porter.y) == model.porter
    expect cellar.is_solved() == model.is_solved()
    for square in cellar.room.squares() {
      at = model.index(square.x, square.y)
      expect (cellar.block_at(square)?.size else 0) == model.ice[at]
      expect cellar.water.moves_left(square) == model.water[at]
    }
  }
}
