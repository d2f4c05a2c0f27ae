import ./helpers { moves_of, plan_of }
import ./report { inspect }

fn taken(letters: Str, plan: Str) -> Int? { moves_taken(moves_of(letters), plan_of(plan)) }

test "a solution counts as far as the last bay, whatever would come after" {
  expect taken(each("RR", "RRLL", "RRR", "RRU"), "@3.a") == 2
}

test "a solution doesn't work if it stops short, or a move is refused on the way" {
  expect taken(each("", "R", "URR", "RUR"), "@3.a") is none
}

test "no solution works with no porter or no bay" {
  expect taken("RR", each(".3.a", "@3..")) is none
}

test "a trial is kept unless the draft has a working solution that takes no more moves" {
  // The trial takes 4 without its wandering, and so does any solution that pushes the 9 once.
  (kept, is_kept) = each(
    ("", true),
    ("RUR", true),
    ("DDUURR", true),
    ("DURR", false),
    ("LRLRLRDURR", false),
    ("RRLLL", false),
  )

  plan = plan_of(".@3.a .9... ..... .....")
  expect is_worth_keeping(moves_of("LRLRDURR"), moves_of(kept), plan) == is_kept
}

test "the foreman's solution is offered as it is if he has one, and otherwise the maker's, shortened" {
  plan = plan_of(".@3.a .9... .....")
  (report, expected) = each(
    (inspect(plan), "RR"),
    (Report.sound(Proposal { plan, solution: moves_of("LRRR") }), "LRRR"),
    (Report.too_open, "DURR"),
  )

  offered = offer(report, moves_of("LRDURRR"), plan) else panic("nothing was offered")
  expect offered.solution == moves_of(expected) and offered.issued() is not none
}

test "nothing is offered on the strength of a report about another plan" {
  expect offer(inspect(plan_of("@3.a")), [], plan_of("@4.a")) is none
}
