fn mahogany_in(year: Year) -> Canopy {
  var crowns = Crowns {}
  crowns.edited[:mahogany] = Crown { width: 10.0, years: 4, density: 50 }
  Canopy(crowns, year)
}

fn mahogany_at(x: Int) -> Plant { Plant { spot: Spot { x, y: 0 }, species: :mahogany } }

fn shade_at_corner(year: Year, trees: [Plant]) -> Int {
  shade_under(mahogany_in(year).cover(trees, Spot { x: 0, y: 0 }))
}

test "a crown widens evenly, and then stops" {
  widths = [1, 2, 3, 4, 5, 20].map(year => mahogany_in(year).width(:mahogany))
  expect widths == [25, 50, 75, 100, 100, 100]
}

test "shade fades from the trunk to beyond the crown's edge" {
  // At the edge, half the cover lets through the square root of 50%, which is 71%.
  expect [0, 50, 70, 71].map(x => shade_at_corner(4, [mahogany_at(x)])) == [50, 29, 1, 0]
  expect shade_at_corner(2, [mahogany_at(50)]) == 0
}

test "a second crown blocks its share of the light that the first lets through" {
  expect shade_at_corner(4, []) == 0
  expect shade_at_corner(4, [mahogany_at(0), mahogany_at(0)]) == 75
}

test "the shade beside a lone trunk is the crown's density" {
  density = each(1..100)
  expect shade_under(cover_by_percent[density]) == density
}

test "every cover rounds to its nearest percent" {
  for cover in 0..6000 {
    expect F64(shade_under(cover)) == (100.0 - 100.0 * (F64(-cover) / 1000.0).exp()).round()
  }
}

expect shade_under(1_000_000) == 100
