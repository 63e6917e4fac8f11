import random
import ../helpers { at, rising_plan, rising_targets }
import ./example { example_plan }
import ./ground { Spot }
import ./plot { Plot }
import ./shade { Crown }
import ./species { Species }
import ./targets { Target }

// A small, crowded plot, so that crowns overlap and most runs remove something.
fn crowded_plan(seed: u32) -> Plan {
  var rng = random.new(seed), plan = Plan { plot: Plot(120, 120) }
  choices: List<Species> = [:cocoa, :cocoa, :banana, :banana, :banana, :gliricidia] + Species.all
  for _ in 0..40 {
    spot = Spot { x: rng.below(121), y: rng.below(121) }
    plan.plot.add(Plant {
      spot,
      species: choices[rng.below(choices.size)],
      is_kept: rng.below(6) == 0,
    })
  }

  minimum = rng.below(60)
  plan.targets.bearing = Target { minimum, maximum: minimum + rng.below(30) }
  plan
}

// The shade model again, by multiplying shares of light in floating point.
fn plain_shade(plan: Plan, trees: [Plant], spot: Spot, year: Int) -> F64 {
  var light = 1.0
  for tree in trees {
    crown = plan.crowns.get(tree.species)
    radius = F64(crown.width.units * min(year, crown.years) / crown.years) / 2.0
    distance = F64(tree.spot.x - spot.x).hypot(F64(tree.spot.y - spot.y))
    weight = max(0.0, 1.0 - (distance / radius).pow(2.0) / 2.0)
    light *= (1.0 - F64(crown.density) / 100.0).pow(weight)
  }

  100.0 * (1.0 - light)
}

test "the shade that's reported is that of the plain model, apart from rounding" (seed: u32) {
  plan = crowded_plan(seed)
  for index, season in forecast(plan) {
    for i, spot in plan.plot.cocoa() {
      expect (F64(season.shade[i]) - plain_shade(plan, season.standing, spot, index + 1)).abs()
        < 1.0
    }
  }
}

test "the plain model agrees on crowns that the grower has edited" (
  seed: u32,
  banana: Crown,
  mahogany: Crown,
) {
  var rng = random.new(seed), plan = Plan { plot: Plot(100, 100) }
  plan.crowns.edited[:banana] = banana
  plan.crowns.edited[:mahogany] = mahogany
  for species in [Species.cocoa, :banana, :banana, :mahogany] {
    plan.plot.add_all(species, [Spot { x: rng.below(60), y: rng.below(60) }])
  }

  cocoa = plan.plot.cocoa()[0]
  for index, season in forecast(plan) {
    expect (F64(season.shade[0]) - plain_shade(plan, season.standing, cocoa, index + 1)).abs() < 1.0
  }
}

test "a banana goes in the first year that the timber tree can take over from it" {
  var plan = Plan { plot: Plot(100, 100) }
  plan.crowns.edited[:banana] = Crown { width: 4.5, years: 1, density: 38 }
  plan.crowns.edited[:mahogany] = Crown { width: 14.0, years: 16, density: 32 }
  plan.plot.add_all(:cocoa, [Spot { x: 50, y: 50 }])
  plan.plot.add_all(:banana, [Spot { x: 40, y: 50 }])
  plan.plot.add_all(:mahogany, [Spot { x: 90, y: 50 }])

  // The mahogany alone gives 17% in year 9, and 20% in year 10.
  seasons = forecast(plan)
  expect seasons.find_where(season => season.removed.size == 1) == 9
  expect seasons[8].shade == [46] and seasons[9].shade_before == [48] and seasons[9].shade == [20]
  expect seasons[19].standing.map(tree => tree.species) == [:mahogany]
}

fn cut_spots(plan: Plan) -> List<List<Spot>> {
  forecast(plan).map(season => season.removed.map(tree => tree.spot))
}

test "fixing the tags and renumbering them don't change which trees go" (seed: u32) {
  var plan = crowded_plan(seed)
  as_draft = cut_spots(plan)
  plan.plot.fix_tags()
  expect cut_spots(plan) == as_draft

  // The numbers are now out of their walking order.
  plan.plot.add_all(:banana, [Spot { x: 0, y: 0 }, Spot { x: 60, y: 0 }])
  as_fixed = cut_spots(plan)
  plan.plot.release_tags()
  expect cut_spots(plan) == as_fixed
}

test "a banana that young cocoa will need isn't taken from the seedling" {
  seasons = forecast(rising_plan())
  expect seasons[..6].map(season => season.shade[0]) == [54, 54, 54, 54, 54, 32]
  expect seasons[5].removed.map(tree => tree.spot) == [at(40, 50)]
}

test "with a higher minimum to come, the example's removals leave no more cocoa short" {
  seasons = forecast(Plan { ..example_plan(), targets: rising_targets() })
  expect seasons[2..5].map(season => season.shade.count(shade => shade < 45)) == [36, 36, 26]
  expect seasons[..5].map(season => season.removed.size) == [7, 2, 0, 0, 0]
}

test "with its own targets, the example thins in years 3 to 8 and 11" {
  expect forecast(example_plan()).map(season => season.removed.size)
    == [0, 0, 16, 6, 2, 23, 4, 2, 0, 0, 11, 0, 0, 0, 0, 0, 0, 0, 0, 0]
}
