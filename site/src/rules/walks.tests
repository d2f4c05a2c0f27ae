import random { Rng }
import ./grid { spell }
import ./helpers { moves_of, plan_of }
import ./model { Model, random_plan }
import ./own_solution { shortened }
import ./water { DryingTime }

fn short(letters: Str, plan: Str, drying_time: DryingTime = 5) -> Text? {
  shortened(moves_of(letters), plan_of(plan, drying_time)).map(moves => spell(moves))
}

test "wandering is left out before the first push and between pushes, and so is all after the win" {
  expect short(each("RR", "LRLRRR", "RLLRRR", "LRRLRRLL"), ".@3.a") == "RR"
}

test "a walk goes round walls, shelves and blocks" {
  (between, expected) = each((".", "RRR"), ("#", "DRRUR"), ("=", "DRRUR"), ("9", "DRRUR"))
  expect short("DDRRUUR", "@{between}.2a ..... .....") == expected
}

test "a walk that's as short as any stays as it was made" {
  walk = each("RRDD", "RDRD", "DRRD", "DDRR")
  expect short("{walk}RLRR", "@..... ...... ...3.a") == "{walk}RR"
}

test "a solution that's refused where it only wandered has no short form" {
  expect short("LRRR", "#@3.a") is none
}

test "a wait for a spill to dry is cut to what's needed, and other wandering is left out" {
  (drying_time, expected) = each((1, "LRRRR"), (2, "LRRRR"), (3, "LRLRRRR"), (6, "LRLRLRRRR"))
  expect short("LRLRLRLRLRRLRRR", ".@4~.a", drying_time) == expected
}

test "a wait stays if a block would skate away from the next push, though the bay could be filled" {
  expect short("LRLRRRLDR", ".@5~... ...2a..", 1) == "LRRRLDR"
}

test "a wait stays if going round the block that skated would take more moves than were made" {
  plan = ".@5~...2a .....#... .....#... ........."
  expect short("LRRDRRURRR", plan, 1) == "LRRDRRURRR"
  expect short("LRLRLRRDRRURRR", plan, 1)?.size == 12
}

test "a wait goes if the pushes win without it, and the porter walks round the block that skated" {
  expect short("LRRDRRURR", ".@5~..2a ........", 1) == "RDRRRUR"
}

test "if the wetter floor fills the last bay at an earlier push, the solution ends there" {
  expect short("LRRRRR", ".@42~~a", 1) == "R"
}

// What follows works the answer out again from README.md, on the model of the game.

// The ice after a push, and its fresh trails, which show how far a block slid before it melted.
data Landing { ice: List<Int>, trails: List<Bool> }

fn landing(model: Model) -> Landing {
  Landing { ice: model.ice, trails: model.water.map(left => left == model.drying_time) }
}

data Push { walk: Text, from: Int, letter: u8, landing: Landing }

// This is none unless the moves win, and it stops where they do.
fn pushes_in(letters: Str, start: Model) -> List<Push>? {
  var model = start, pushes = List<Push>(), walk = ""
  for letter in letters.bytes {
    next = try model.after(letter)
    if next.ice == model.ice {
      walk.push(letter)
    } else {
      pushes.push(Push {
        walk: replace(edit walk, ""),
        from: model.porter,
        letter,
        landing: landing(next),
      })
    }

    if next.is_solved() { return pushes }
    model = next
  }

  none
}

// Every position that one more step could lead to without pushing anything.
fn one_step_on(positions: [Model]) -> List<Model> {
  Set.of(positions.flat_map(position => {
    "UDLR".bytes
      .filter_map(letter => position.after(letter))
      .filter(next => next.ice == position.ice)
  })).keys()
}

// The length of a shortest walk to each push, or none if those pushes then don't win.
fn shortest_walks(pushes: [Push], start: Model) -> List<Int>? {
  var model = start, lengths = List<Int>()
  for push in pushes {
    var positions: List<Model> = [model], steps = 0
    while not positions.any(position => position.porter == push.from) {
      if steps > start.floor.size { return none }
      positions = one_step_on(positions)
      steps += 1
    }

    next = try positions.first_where(position => position.porter == push.from)?.after(push.letter)
    if next.ice == model.ice { return none }
    lengths.push(steps)
    if next.is_solved() { return lengths }
    model = next
  }

  none
}

// The fewest moves that leave the ice as each push did, with no walk longer than the push's own.
fn fewest_with_waits(pushes: [Push], start: Model) -> Int? {
  var fewest = Map.of([start], model => (model, 0))
  for push in pushes {
    var pushed = Map<Model, Int>()
    for model, moves in fewest {
      var positions: List<Model> = [model]
      for steps in 0..=push.walk.size {
        if positions.first_where(it => it.porter == push.from)?.after(push.letter) is some(next)
            and landing(next) == push.landing {
          pushed[next] = min(pushed.get(next) else Int.max_value(), moves + steps + 1)
        }

        positions = one_step_on(positions)
      }
    }

    fewest = pushed
  }

  fewest.values().min()
}

// A random plan and its drying time, with some random moves and bays where they leave the blocks.
fn random_trial(edit rng: Rng) -> (Text, DryingTime, Text) {
  (drawn, drying_time) = random_plan(30, edit rng)
  var marks = drawn.bytes.map(mark => if mark is 'a'..='h' { u8('.') } else { mark })
  var model = Model(marks.utf8_lossy(), drying_time), letters = ""
  for _ in 0..rng.between(10, 120) {
    letter = "UDLR"[rng.below(4)]
    model = model.after(letter) else continue
    letters.push(letter)
  }

  row = model.width - 1
  for i, edit mark in marks {
    ice = model.ice[model.index(i % row, i / row)]
    if mark is '.' | '~' and ice > 0 { mark = u8('a' + ice - 1) }
  }

  (marks.utf8_lossy(), drying_time, letters)
}

test "random solutions keep their pushes, and take the shortest walks or else wait as little as they can" {
  set_time_limit(2m)
  var rng = random.new(7), direct = 0, waiting = 0
  for _ in 0..10_000 {
    (plan, drying_time, letters) = random_trial(edit rng)
    start = Model(plan, drying_time)
    if start.is_solved() { continue }
    expect (short(letters, plan, drying_time) is none) == (pushes_in(letters, start) is none)
    sent = short(letters, plan, drying_time) else continue
    made = pushes_in(letters, start) else continue
    kept = pushes_in(sent, start) else panic("{sent} doesn't solve {plan}")
    expect sent.size == kept.sum(push => push.walk.size + 1)
    expect made.map(it => (it.from, it.letter)).starts_with(kept.map(it => (it.from, it.letter)))

    // A friend's copy counts the same as the link's par.
    expect short(sent, plan, drying_time) == sent

    if shortest_walks(made, start) is some(lengths)
        and lengths.sum(steps => steps + 1) <= made.sum(push => push.walk.size + 1) {
      expect kept.map(push => Int(push.walk.size)) == lengths
      direct += 1
    } else {
      expect kept.map(push => push.landing) == made.map(push => push.landing)
      expect every i, push in kept { push.walk.size <= made[i].walk.size }
      expect sent.size == fewest_with_waits(made, start)
      waiting += 1
    }
  }

  expect direct > 3000 and waiting > 50
}
