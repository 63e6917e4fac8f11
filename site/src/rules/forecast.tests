import random
import ../helpers { at, rising_plan, rising_targets }
import ./example { example_plan }
import ./ground { Spot }
import ./outlook { status_in }
import ./plot { Plot }
import ./shade { Crown, shade_under }
import ./species { Plantable, Species, plantable }
import ./targets { Target, Targets }

// A small, crowded plot, so that crowns overlap and most runs remove something.
fn crowded_plan(seed: u32) -> Plan {
  var rng = random.new(seed), plan = Plan { plot: Plot(120, 120) }
  choices: List<Plantable> = [:cocoa, :cocoa, :banana, :banana, :banana, :gliricidia] + plantable
  for _ in 0..40 {
    spot = Spot { x: rng.below(121), y: rng.below(121) }
    plan.plot.add(Plant {
      spot,
      species: choices[rng.below(choices.size)],
      is_kept: rng.below(6) == 0,
    })
  }

  minimum = rng.below(60)
  plan.targets.bearing = Target { minimum, maximum: minimum + rng.below(30) }
  plan
}

// The shade model again, by multiplying shares of light in floating point.
fn plain_shade(plan: Plan, trees: [Plant], spot: Spot, year: Int) -> F64 {
  var light = 1.0
  for tree in trees {
    crown = plan.crowns.get(tree.species)
    radius = F64(crown.width.units * min(year, crown.years) / crown.years) / 2.0
    distance = F64(tree.spot.x - spot.x).hypot(F64(tree.spot.y - spot.y))
    weight = max(0.0, 1.0 - (distance / radius).pow(2.0) / 2.0)
    light *= (1.0 - F64(crown.density) / 100.0).pow(weight)
  }

  100.0 * (1.0 - light)
}

test "the shade that's reported is that of the plain model, apart from rounding" (seed: u32) {
  plan = crowded_plan(seed)
  for index, season in forecast(plan) {
    for i, spot in plan.plot.cocoa() {
      expect (F64(season.shade[i]) - plain_shade(plan, season.standing, spot, index + 1)).abs()
        < 1.0
    }
  }
}

test "the plain model agrees on crowns that the grower has edited" (
  seed: u32,
  banana: Crown,
  mahogany: Crown,
) {
  var rng = random.new(seed), plan = Plan { plot: Plot(100, 100) }
  plan.crowns.edited[:banana] = banana
  plan.crowns.edited[:mahogany] = mahogany
  for species in [Species.cocoa, :banana, :banana, :mahogany] {
    plan.plot.add_all(species, [Spot { x: rng.below(60), y: rng.below(60) }])
  }

  cocoa = plan.plot.cocoa()[0]
  for index, season in forecast(plan) {
    expect (F64(season.shade[0]) - plain_shade(plan, season.standing, cocoa, index + 1)).abs() < 1.0
  }
}

test "a banana goes in the first year that the timber tree can take over from it" {
  var plan = Plan { plot: Plot(100, 100) }
  plan.crowns.edited[:banana] = Crown { width: 4.5, years: 1, density: 38 }
  plan.crowns.edited[:mahogany] = Crown { width: 14.0, years: 16, density: 32 }
  plan.plot.add_all(:cocoa, [Spot { x: 50, y: 50 }])
  plan.plot.add_all(:banana, [Spot { x: 40, y: 50 }])
  plan.plot.add_all(:mahogany, [Spot { x: 90, y: 50 }])

  // The mahogany alone gives 17% in year 9, and 20% in year 10.
  seasons = forecast(plan)
  expect seasons.find_where(season => season.removed.size == 1) == 9
  expect seasons[8].shade == [46] and seasons[9].shade_before == [48] and seasons[9].shade == [20]
  expect seasons[19].standing.map(tree => tree.species) == [:mahogany]
}

fn cut_spots(plan: Plan) -> List<List<Spot>> {
  forecast(plan).map(season => season.removed.map(tree => tree.spot))
}

test "fixing the tags and renumbering them don't change which trees go" (seed: u32) {
  var plan = crowded_plan(seed)
  as_draft = cut_spots(plan)
  plan.plot.fix_tags()
  expect cut_spots(plan) == as_draft

  // The numbers are now out of their walking order.
  plan.plot.add_all(:banana, [Spot { x: 0, y: 0 }, Spot { x: 60, y: 0 }])
  as_fixed = cut_spots(plan)
  plan.plot.release_tags()
  expect cut_spots(plan) == as_fixed
}

test "a banana that young cocoa will need isn't taken from the seedling" {
  seasons = forecast(rising_plan())
  expect seasons[..6].map(season => season.shade[0]) == [54, 54, 54, 54, 54, 32]
  expect seasons[5].removed.map(tree => tree.spot) == [at(40, 50)]
}

test "with a higher minimum to come, the example's removals leave no more cocoa short" {
  seasons = forecast(Plan { ..example_plan(), targets: rising_targets() })
  expect seasons[2..5].map(season => season.shade.count(shade => shade < 45)) == [36, 36, 26]
  expect seasons[..5].map(season => season.removed.size) == [7, 2, 0, 0, 0]
}

test "with its own targets, the example thins in years 3 to 8 and 11" {
  expect forecast(example_plan()).map(season => season.removed.size)
    == [0, 0, 16, 6, 2, 23, 4, 2, 0, 0, 11, 0, 0, 0, 0, 0, 0, 0, 0, 0]
}

test "a tree stays for cocoa that its crown will reach only later, and that's short then" {
  var plan = Plan { plot: Plot(200, 100) }
  plan.targets.seedling = Target { minimum: 0, maximum: 10 }
  plan.crowns.edited[:gliricidia] = Crown { width: 10.0, years: 20, density: 90 }
  plan.crowns.edited[:banana] = Crown { width: 4.5, years: 1, density: 45 }
  plan.plot.add_all(:cocoa, [at(50, 50)])
  plan.plot.add_all(:gliricidia, [at(60, 50)])
  plan.plot.add(Plant { spot: at(40, 50), species: :banana, is_kept: true })
  expect forecast(plan)[3].removed.size == 1

  // The gliricidia's shadow comes to 7 m only in year 20.
  plan.plot.add_all(:cocoa, [at(130, 50)])
  expect forecast(plan).all(season => season.removed.is_empty())
}

// The ticket's rule, with every cover added up afresh and no tree or cocoa passed over.
fn plain_removals(plan: Plan) -> List<List<Spot>> {
  var trees = plan.plot.shade_trees(), removals = List<List<Spot>>()
  for year in 1..=20 {
    canopy = Canopy(plan.crowns, year)
    excess = Map.of(plan.plot.cocoa(), spot => {
      (spot, max(0, shade_under(canopy.cover(trees, spot)) - plan.targets.in_year(year).maximum))
    })

    in_turn = trees.sorted_by(tree => {
      blame = plan.plot.cocoa().sum(spot => excess[spot] * canopy.cast(tree, spot))
      (Int(tree.species), -blame, tree.spot.y, tree.spot.x)
    })

    var removed = List<Spot>()
    for tree in in_turn {
      if not plainly_goes(plan, trees, tree, year) { continue }
      trees.retain(other => other != tree)
      removed.push(tree.spot)
    }

    removals.push(removed)
  }

  removals
}

fn plainly_goes(plan: Plan, trees: [Plant], tree: Plant, year: Year) -> Bool {
  if tree.is_kept or tree.species is not :banana | :gliricidia { return false }
  others = trees.filter(other => other != tree)
  var is_too_shady = false
  for later in year..=20 {
    (canopy, target) = (Canopy(plan.crowns, later), plan.targets.in_year(later))
    for spot in plan.plot.cocoa().filter(spot => canopy.cast(tree, spot) > 0) {
      if shade_under(canopy.cover(others, spot)) < target.minimum { return false }
      if later == year and shade_under(canopy.cover(trees, spot)) > target.maximum {
        is_too_shady = true
      }
    }
  }

  is_too_shady
}

test "the removals are those of the plain rule, whatever the targets" (
  seed: u32,
  targets: Targets,
  gliricidia: Crown,
) {
  var plan = crowded_plan(seed)
  expect cut_spots(plan) == plain_removals(plan)
  plan.targets = rising_targets()
  plan.crowns.edited[:gliricidia] = gliricidia
  expect cut_spots(plan) == plain_removals(plan)
  plan.targets = targets
  expect cut_spots(plan) == plain_removals(plan)
}

test "a tree that's said to be needed leaves cocoa short then, and in no year before" (
  seed: u32,
  year: Year,
) {
  plan = Plan { ..crowded_plan(seed), targets: rising_targets() }
  season = forecast(plan)[year - 1]
  for tree in season.standing {
    first = match status_in(year, plan, season, tree) {
      :needed => year
      :needed_later(later) => later
      else => continue
    }

    others = season.standing.filter(other => other != tree)
    for then in year..=first {
      canopy = Canopy(plan.crowns, then)
      shaded = plan.plot.cocoa().filter(spot => canopy.cast(tree, spot) > 0)
      minimum = plan.targets.in_year(then).minimum
      expect shaded.any(spot => shade_under(canopy.cover(others, spot)) < minimum)
        == (then == first)
    }
  }
}
