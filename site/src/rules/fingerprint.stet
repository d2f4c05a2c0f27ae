// A short list of numbers, by which a position is known again. The solver uses it to skip those
// that it has seen, and hints to tell that a cellar is on the issued solution.
import ./cellar { Cellar }
import ./grid { Square }
import ./ice { Block }
import ./likeness { is_same_place, look_alike }
import ./room { max_layers }
import ./water { max_drying_time }

// Things are numbered from the porter, through each size of block, to each age of water.
const things = 1 + max_layers + max_drying_time

type Thing = Int where 0 <= it < things

// Two positions have the same fingerprint if they look the same, however they came about.
pub fn fingerprint(cellar: Cellar) -> List<Int> {
  claim describes(result, cellar)

  width = cellar.room.width()
  var parts: List<Int> = [code(cellar.porter, width, 0)]
  for i, block in cellar.blocks {
    invariant parts.all_distinct(it => it) and parts.all(it => is_a_code(it, width))
    invariant every square: Square {
      every thing: Thing {
        if 0 <= square.x < width {
          parts.has(exact_code(square, width, thing))
            == (thing == 0 and cellar.porter == square or any earlier in cellar.blocks[..i] {
              earlier.occupies(square) and earlier.size == thing
            })
        }
      }
    }

    if not block.is_melted() { parts.push(code(block.at, width, block.size)) }
  }

  puddles = cellar.water.puddles()
  for i, (at, moves_left) in puddles {
    invariant parts.all_distinct(it => it) and parts.all(it => is_a_code(it, width))
    invariant every square: Square {
      every thing: Thing {
        if 0 <= square.x < width {
          parts.has(exact_code(square, width, thing))
            == if thing <= max_layers {
              shows(cellar, square, thing)
            } else {
              puddles[..i].has((square, thing - max_layers))
            }
        }
      }
    }

    parts.push(code(at, width, max_layers + moves_left))
  }

  parts.sorted()
}

// One number for a thing and its square.
fn code(square: Square, width: Int, thing: Thing) -> Int {
  claim result == exact_code(square, width, thing)

  (square.y * width + square.x) * things + thing
}

// This is `code` for claims, in which it can't overflow.
spec fn exact_code(square: Square, width: Int, thing: Thing) -> Int {
  opaque
  (square.y * width + square.x) * things + thing
}

proof fn codes_differ(a: Square, b: Square, width: Int, one: Thing, other: Thing) {
  about exact_code(a, width, one), exact_code(b, width, other)
  claim if 0 <= a.x < width
      and 0 <= b.x < width
      and exact_code(a, width, one) == exact_code(b, width, other) {
    a == b and one == other
  }
}

spec fn shows(cellar: Cellar, square: Square, thing: Thing) -> Bool {
  if thing == 0 { return cellar.porter == square }
  if thing <= max_layers { return cellar.blocks.has(Block { at: square, size: thing }) }
  cellar.water.moves_left(square) == thing - max_layers
}

spec fn is_a_code(number: Int, width: Int) -> Bool {
  any square: Square {
    any thing: Thing {
      0 <= square.x < width and number == exact_code(square, width, thing)
    }
  }
}

// The numbers say just what's on each square, once each and in order.
pub spec fn describes(numbers: [Int], cellar: Cellar) -> Bool {
  opaque
  width = cellar.room.width()
  are_tidy = numbers.strictly_sorted((a, b) => a < b) and numbers.all(it => is_a_code(it, width))
  are_tidy and every square: Square {
    every thing: Thing {
      if 0 <= square.x < width {
        numbers.has(exact_code(square, width, thing)) == shows(cellar, square, thing)
      }
    }
  }
}

// No position is missed because it came about in another way.
pub proof fn alike_means_one_fingerprint(a: Cellar, of_a: [Int], b: Cellar, of_b: [Int]) {
  require look_alike(a, b), describes(of_a, a), describes(of_b, b)
  claim of_a == of_b

  same_members_sorted(of_a, of_b, (x, y) => x < y)
}

// No position is mistaken for one that looks different.
pub proof fn one_fingerprint_means_alike(numbers: [Int], a: Cellar, b: Cellar) {
  require is_same_place(a, b), describes(numbers, a), describes(numbers, b)
  claim look_alike(a, b)

  prove shows(a, a.porter, 0)
  prove every square: Square {
    (if a.water.is_wet(square) { shows(a, square, max_layers + a.water.moves_left(square)) })
      and (if b.water.is_wet(square) { shows(b, square, max_layers + b.water.moves_left(square)) })
  }
}
