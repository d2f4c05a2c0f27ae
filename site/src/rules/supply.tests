import ./helpers { played }

test "each bay needs a larger block of its own, which hasn't been delivered" {
  expect not lacks_ice(played("@32ba"))
  expect lacks_ice(played("@22ba"))
  expect lacks_ice(played("@91ba"))
  expect lacks_ice(played("@5da", "R"))
}
