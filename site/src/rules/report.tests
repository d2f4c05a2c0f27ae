import ./helpers { plan_of }

test "the report names what's wrong" {
  expect inspect(plan_of(".3.a")) == :no_porter
  expect inspect(plan_of("@3..")) == :no_bay
  expect inspect(plan_of("@3.c")) == :too_little_ice
  expect inspect(plan_of("@4.a")) == :impossible
  expect inspect(plan_of("@3.a")) is :sound(_)
}
