import ./helpers { played }

test "each kind of move has its noise" {
  plans: List<Text> = ["@.3a", "@3.a", "@3~.a", "@1.a", "@2aa", "@2a"]
  heard = plans.map(plan => noise_between(played(plan), played(plan, "R")))
  expect heard == [:footstep, :scrape, :skate, :drip, :delivery, :fanfare]
}
