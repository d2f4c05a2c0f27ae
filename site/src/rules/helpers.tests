import random { Rng }
import ./cellar { Cellar }
import ./grid { Direction, parse_moves }
import ./model { Model, random_plan }
import ./plan { Plan }
import ./water { DryingTime }

pub fn plan_of(text: Str, drying_time: DryingTime = 5) -> Plan {
  Plan.parse(text, drying_time) else panic("the plan can't be read")
}

pub fn moves_of(letters: Str) -> List<Direction> {
  parse_moves(letters) else panic("the moves can't be read")
}

// The cellar that a plan gives, after some moves.
pub fn played(text: Str, letters: Str = "", drying_time: DryingTime = 5) -> Cellar {
  var cellar = plan_of(text, drying_time).cellar() else panic("the plan needs one porter")
  for direction in moves_of(letters) { cellar.move(direction) }
  cellar
}

// One random cellar, as the game has it and as the model does.
pub fn random_cellar(squares: Int, edit rng: Rng) -> (Cellar, Model) {
  (plan, drying_time) = random_plan(squares, edit rng)
  (played(plan, drying_time: drying_time), Model(plan, drying_time))
}
