import ./example { example_plan }

test "each species' spares are rounded up" {
  totals = nursery_order(example_plan().plot.plants, 10).map(line => line.total)
  expect totals == [96 + 10, 69 + 7, 2 + 1, 3 + 1, 3 + 1]
}

expect nursery_order([], 10) == []

test "each species that's planted has one line" {
  expect nursery_order(example_plan().plot.plants, 0).map(line => line.species)
    == [:cocoa, :banana, :gliricidia, :terminalia, :mahogany]
}
