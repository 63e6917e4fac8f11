import codec
import random
import sha256
import ../testing/plans {
  at, forest_plan, old_banana_plan, old_mahogany_plan, old_tree, rising_plan, rising_targets,
  small_plan, timber_plan, with_harvest,
}
import ./example { example_plan }
import ./ground { Meters, Spot }
import ./outlook { early_cuts, status_in }
import ./plant { OldTree }
import ./plot { Plot }
import ./shade { Crown, Crowns, shade_under }
import ./species { Plantable, Species, plantable }
import ./tally { census }
import ./targets { Target, Targets }

// A small, crowded plot, so that crowns overlap and most runs remove something. Half of these
// plots have old trees.
fn crowded_plan(seed: u32) -> Plan {
  var rng = random.new(seed), plan = Plan { plot: Plot(120, 120) }
  choices: List<Plantable> = [:cocoa, :cocoa, :banana, :banana, :banana, :gliricidia] + plantable
  for _ in 0..40 {
    spot = Spot { x: rng.below(121), y: rng.below(121) }
    plan.plot.add(Plant {
      spot,
      species: choices[rng.below(choices.size)],
      is_kept: rng.below(6) == 0,
    })
  }

  minimum = rng.below(60)
  plan.targets.bearing = Target { minimum, maximum: minimum + rng.below(30) }
  if rng.below(2) == 0 { return plan }

  for i, tree in plan.plot.shade_trees() {
    width = Meters.units(10 + rng.below(if i % 7 == 0 { 391 } else { 70 }))
    if rng.below(3) == 0 { plan.plot.set_today(tree.spot, OldTree { width }) }
  }

  today = OldTree { width: Meters.units(10 + rng.below(150)), density: 1 + rng.below(99) }
  plan.plot.add(Plant { spot: at(rng.below(121), rng.below(121)), species: :other, today })
  plan
}

// The same, with a harvest year for about half of its timber.
fn harvested_plan(seed: u32) -> Plan {
  var rng = random.new(seed), plan = crowded_plan(seed)
  for tree in plan.plot.shade_trees() {
    if rng.below(2) == 0 { plan.plot.set_harvest_year(tree.spot, 2 + rng.below(19)) }
  }

  plan
}

// The trees that haven't been felled by that year. Their harvest years are dropped, so that the
// shade model can't be what allows for them.
fn unfelled(trees: [Plant], year: Int) -> List<Plant> {
  trees
    .filter(tree => year < (tree.harvest_year else 21))
    .map(tree => Plant { ..tree, harvest_year: none })
}

// A crown's width in decimeters, with an old tree's growth added a year at a time.
fn plain_width(crown: Crown, tree: Plant, year: Int) -> Int {
  full = crown.width.units
  today = tree.today else return full * min(year, crown.years) / crown.years
  if tree.species == :other { return today.width.units }

  // A decimeter has as many parts as the crown takes years, so nothing is rounded on the way.
  var parts = today.width.units * crown.years
  for _ in 1..year {
    if parts < full * crown.years { parts = min(parts + full, full * crown.years) }
  }

  parts / crown.years
}

// The shade model again, by multiplying shares of light in floating point.
fn plain_shade(plan: Plan, trees: [Plant], spot: Spot, year: Int) -> F64 {
  var light = 1.0
  for tree in trees {
    crown = plan.crowns.get(tree.species)
    radius = F64(plain_width(crown, tree, year)) / 2.0
    density = if tree.species == :other and tree.today is some(own) {
      own.density
    } else {
      crown.density
    }

    distance = F64(tree.spot.x - spot.x).hypot(F64(tree.spot.y - spot.y))
    weight = max(0.0, 1.0 - (distance / radius).pow(2.0) / 2.0)
    light *= (1.0 - F64(density) / 100.0).pow(weight)
  }

  100.0 * (1.0 - light)
}

test "the shade that's reported is that of the plain model, apart from rounding" (seed: u32) {
  plan = each(crowded_plan(seed), harvested_plan(seed))
  for index, season in forecast(plan) {
    for i, spot in plan.plot.cocoa() {
      expect (F64(season.shade[i]) - plain_shade(plan, season.standing, spot, index + 1)).abs()
        < 1.0
    }
  }
}

test "the plain model agrees on crowns that the grower has edited" (
  seed: u32,
  banana: Crown,
  mahogany: Crown,
) {
  var rng = random.new(seed), plan = Plan { plot: Plot(100, 100) }
  plan.crowns.edited[:banana] = banana
  plan.crowns.edited[:mahogany] = mahogany
  for species in [Species.cocoa, :banana, :banana, :mahogany] {
    plan.plot.add_all(species, [Spot { x: rng.below(60), y: rng.below(60) }])
  }

  cocoa = plan.plot.cocoa()[0]
  for index, season in forecast(plan) {
    expect (F64(season.shade[0]) - plain_shade(plan, season.standing, cocoa, index + 1)).abs() < 1.0
  }
}

test "a banana goes in the first year that the timber tree can take over from it" {
  var plan = Plan { plot: Plot(100, 100) }
  plan.crowns.edited[:banana] = Crown { width: 4.5, years: 1, density: 38 }
  plan.crowns.edited[:mahogany] = Crown { width: 14.0, years: 16, density: 32 }
  plan.plot.add_all(:cocoa, [Spot { x: 50, y: 50 }])
  plan.plot.add_all(:banana, [Spot { x: 40, y: 50 }])
  plan.plot.add_all(:mahogany, [Spot { x: 90, y: 50 }])

  // The mahogany alone gives 17% in year 9, and 20% in year 10.
  seasons = forecast(plan)
  expect seasons.find_where(season => season.removed.size == 1) == 9
  expect seasons[8].shade == [46] and seasons[9].shade_before == [48] and seasons[9].shade == [20]
  expect seasons[19].standing.map(tree => tree.species) == [:mahogany]
}

fn cut_spots(plan: Plan) -> List<List<Spot>> {
  forecast(plan).map(season => season.removed.map(tree => tree.spot))
}

test "fixing the tags and renumbering them don't change which trees go" (seed: u32) {
  var plan = crowded_plan(seed)
  as_draft = cut_spots(plan)
  plan.plot.fix_tags()
  expect cut_spots(plan) == as_draft

  // The numbers are now out of their walking order.
  plan.plot.add_all(:banana, [Spot { x: 0, y: 0 }, Spot { x: 60, y: 0 }])
  as_fixed = cut_spots(plan)
  plan.plot.release_tags()
  expect cut_spots(plan) == as_fixed
}

test "a banana that young cocoa will need isn't taken from the seedling" {
  seasons = forecast(rising_plan())
  expect seasons[..6].map(season => season.shade[0]) == [54, 54, 54, 54, 54, 32]
  expect seasons[5].removed.map(tree => tree.spot) == [at(40, 50)]
}

test "with a higher minimum to come, the example's removals leave no more cocoa short" {
  seasons = forecast(Plan { ..example_plan(), targets: rising_targets() })
  expect seasons[2..5].map(season => season.shade.count(shade => shade < 45)) == [36, 36, 26]
  expect seasons[..5].map(season => season.removed.size) == [7, 2, 0, 0, 0]
}

test "with its own targets, the example thins in years 3 to 8 and 11" {
  expect forecast(example_plan()).map(season => season.removed.size)
    == [0, 0, 16, 6, 2, 23, 4, 2, 0, 0, 11, 0, 0, 0, 0, 0, 0, 0, 0, 0]
}

test "a tree stays for cocoa that its crown will reach only later, and that's short then" {
  var plan = Plan { plot: Plot(200, 100) }
  plan.targets.seedling = Target { minimum: 0, maximum: 10 }
  plan.crowns.edited[:gliricidia] = Crown { width: 10.0, years: 20, density: 90 }
  plan.crowns.edited[:banana] = Crown { width: 4.5, years: 1, density: 45 }
  plan.plot.add_all(:cocoa, [at(50, 50)])
  plan.plot.add_all(:gliricidia, [at(60, 50)])
  plan.plot.add(Plant { spot: at(40, 50), species: :banana, is_kept: true })
  expect forecast(plan)[3].removed.size == 1

  // The gliricidia's shadow comes to 7 m only in year 20.
  plan.plot.add_all(:cocoa, [at(130, 50)])
  expect forecast(plan).all(season => season.removed.is_empty())
}

// The rule for proposals, with every cover added up afresh and no tree or cocoa passed over.
fn plain_removals(plan: Plan) -> List<List<Spot>> {
  var trees = plan.plot.shade_trees(), removals = List<List<Spot>>()
  for year in 1..=20 {
    (canopy, standing) = (Canopy(plan.crowns, year), unfelled(trees, year))
    excess = Map.of(plan.plot.cocoa(), spot => {
      (spot, max(0, shade_under(canopy.cover(standing, spot)) - plan.targets.in_year(year).maximum))
    })

    by_blame = trees.sorted_by(tree => {
      blame = plan.plot.cocoa().sum(spot => excess[spot] * canopy.cast(tree, spot))
      (Int(tree.species), -blame, tree.spot.y, tree.spot.x)
    })

    (planned, old_trees) =
      (by_blame.filter(tree => tree.today is none), by_blame.filter(tree => tree.today is not none))
    in_turn = if year == 1 { planned + old_trees } else { by_blame }
    var removed = List<Spot>()
    for tree in in_turn {
      if not plainly_goes(plan, trees, tree, year) { continue }
      trees.retain(other => other != tree)
      removed.push(tree.spot)
    }

    removals.push(removed)
  }

  removals
}

fn plainly_goes(plan: Plan, trees: [Plant], tree: Plant, year: Year) -> Bool {
  if tree.is_kept or tree.species is not :banana | :gliricidia { return false }
  var is_too_shady = false
  for later in year..=20 {
    standing = unfelled(trees, later)
    others = standing.filter(other => other != tree)
    (canopy, target) = (Canopy(plan.crowns, later), plan.targets.in_year(later))
    for spot in plan.plot.cocoa().filter(spot => canopy.cast(tree, spot) > 0) {
      if shade_under(canopy.cover(others, spot)) < target.minimum { return false }
      if later == year and shade_under(canopy.cover(standing, spot)) > target.maximum {
        is_too_shady = true
      }
    }
  }

  is_too_shady
}

test "the removals are those of the plain rule, whatever the targets" (
  seed: u32,
  targets: Targets,
  gliricidia: Crown,
) {
  var plan = each(crowded_plan(seed), harvested_plan(seed))
  expect cut_spots(plan) == plain_removals(plan)
  plan.targets = rising_targets()
  plan.crowns.edited[:gliricidia] = gliricidia
  expect cut_spots(plan) == plain_removals(plan)
  plan.targets = targets
  expect cut_spots(plan) == plain_removals(plan)
}

test "a tree that's said to be needed leaves cocoa short then, and in no year before" (
  seed: u32,
  year: Year,
) {
  plan = Plan { ..each(crowded_plan(seed), harvested_plan(seed)), targets: rising_targets() }
  season = forecast(plan)[year - 1]
  for tree in season.standing {
    first = match status_in(year, plan, season, tree) {
      :needed => year
      :needed_later(later) => later
      else => continue
    }

    others = season.standing.filter(other => other != tree)
    for then in year..=first {
      canopy = Canopy(plan.crowns, then)
      shaded = plan.plot.cocoa().filter(spot => canopy.cast(tree, spot) > 0)
      minimum = plan.targets.in_year(then).minimum
      expect shaded.any(spot => shade_under(canopy.cover(unfelled(others, then), spot)) < minimum)
        == (then == first)
    }
  }
}

test "an old tree's width is the plain model's, whatever its crown" (crown: Crown, today: OldTree) {
  for species in [Species.banana, :other] {
    (tree, crowns) = (
      Plant { spot: at(0, 0), species, today },
      Crowns { edited: Map.of([species], it => (it, crown)) },
    )
    for year in 1..=20 {
      expect Canopy(crowns, year).width_of(tree) == plain_width(crown, tree, year)
    }
  }
}

fn widths_of_old_mahogany(plan: Plan) -> List<Int> {
  List.filled_by(20, i => Int(Canopy(plan.crowns, i + 1).width_of(plan.plot.plants[1])))
}

test "an old mahogany grows from its width today, up to its species' full width" {
  var plan = old_mahogany_plan()
  expect widths_of_old_mahogany(plan) == [50, 62, 75, 87, 100, 112, 125, 137] + List.filled(12, 150)
  shades = forecast(plan).map(season => season.shade[0])
  expect shades[..3] == [0, 5, 12] and shades[7] < 22 and shades[8..].all(shade => shade == 22)

  plan.crowns.edited[:mahogany] = Crown { ..plan.crowns.get(:mahogany), width: 10.0 }
  expect widths_of_old_mahogany(plan) == [50, 58, 66, 75, 83, 91] + List.filled(14, 100)

  plan.plot.set_today(at(140, 100), OldTree { width: 20.5 })
  expect widths_of_old_mahogany(plan) == List.filled(20, 205)
  expect forecast(plan).all(season => season.shade == [23])
}

// Each removal, as its year and its place.
fn cuts(plan: Plan) -> List<(Int, Spot)> {
  var found = List<(Int, Spot)>()
  for i, spots in cut_spots(plan) { found.append(spots.map(spot => (i + 1, spot))) }
  found
}

test "an old banana waits behind the planned ones in year 1, and in no other year" {
  var plan = old_banana_plan()
  expect cuts(plan) == [(1, at(40, 50)), (3, at(50, 40)), (6, at(60, 50))]
  for tree in plan.plot.shade_trees() {
    plan.plot.set_today(tree.spot, plan.crowns.old_tree(:banana))
  }

  expect cuts(plan)[0] == (1, at(50, 40))
  plan.plot.set_kept(at(50, 40), true)
  expect cuts(plan)[0] == (1, at(40, 50))
}

test "in year 1, even a planned gliricidia goes before an old banana" {
  var plan = old_banana_plan()
  plan.crowns.edited[:gliricidia] = plan.crowns.get(:banana)
  for spot in [at(40, 50), at(60, 50)] { plan.plot.set_kept(spot, true) }
  plan.plot.erase_species(:banana)
  plan.plot.add_all(:gliricidia, [at(50, 60)])
  expect cuts(plan)[..2] == [(1, at(50, 60)), (3, at(50, 40))]
}

test "old timber and Other trees stay, however much shade they give" {
  var plan = Plan { plot: Plot(100, 100) }
  plan.targets.bearing = Target { minimum: 0, maximum: 0 }
  plan.plot.add_all(:cocoa, [at(50, 50)])
  for i, species in [Species.gliricidia, :terminalia, :mahogany, :other] {
    plan.plot.add(old_tree(species, at(30 + 10 * i, 60), 10.0))
  }

  expect forecast(plan)[19].standing.map(tree => tree.species) == [:terminalia, :mahogany, :other]
}

test "once the early cuts are left out, there are none" (seed: u32) {
  var plan = crowded_plan(seed)
  (count, early) = (plan.plot.plants.size, early_cuts(forecast(plan)))
  plan.plot.leave_out(early)
  expect plan.plot.plants.size == count - early.size and early_cuts(forecast(plan)) == []
}

// Each year's figures, its removals, and what's said of each tree.
fn answers(plan: Plan) -> Text {
  var text = ""
  for i, season in forecast(plan) {
    text.add("{season.shade_before} {season.shade} {season.removed.map(tree => tree.spot)}\n")
    text.add("{season.standing.map(tree => tree.spot)}\n")
    text.add("{plan.plot.shade_trees().map(tree => status_in(i + 1, plan, season, tree))}\n")
  }

  text
}

test "plans with no harvests get the answers that they did before there were any" {
  set_time_limit(120s)
  var all = answers(example_plan())
  for seed in 0..40 {
    plan = crowded_plan(u32(seed))
    all.add(answers(plan) + answers(Plan { ..plan, targets: rising_targets() }))
  }

  // This was recorded from the last build that had no harvests.
  expect codec.hex(sha256.sha256(all))[..16] == "9330188bc06a1548"
}

fn shades(plan: Plan, cocoa: Size) -> List<Int> {
  forecast(plan).map(season => Int(season.shade[cocoa]))
}

test "a harvested tree gives its shade until the start of its year, and none from then on" {
  year = each(2, 6, 20)
  plan = with_harvest(forest_plan(), at(70, 100), year)
  expect shades(forest_plan(), 0) == List.filled(20, 56)
  expect shades(plan, 0) == List.filled(year - 1, 56) + List.filled(21 - year, 22)
  season = forecast(plan)[year - 1]
  expect season.shade_before == [22] and season.harvested == [plan.plot.plants[2]]
  expect cuts(plan) == []
}

test "the census counts a harvested tree as removed from its year on" {
  plan = with_harvest(forest_plan(), at(70, 100), 6)
  rows = [5, 6, 20].map(year => census(plan.plot.shade_trees(), forecast(plan), year, :other))
  expect rows.map(row => (row.old_trees, row.planted, row.felled, row.standing))
    == [(1, 0, 0, 1), (1, 0, 1, 0), (1, 0, 1, 0)]
}

test "a year can have both a proposal and a harvest" {
  plan = with_harvest(timber_plan(), at(270, 100), 6)
  season = forecast(plan)[5]
  expect cuts(plan) == [(6, at(40, 50))] and season.standing.size == 2
  expect season.harvested.map(tree => tree.spot) == [at(270, 100)]
  expect shades(plan, 1)[4..] == [38, 22] + List.filled(14, 23)
}

test "with M1 harvested in year 2, the example keeps more of its bananas" {
  seasons = forecast(with_harvest(example_plan(), at(180, 60), 2))
  expect seasons.map(season => season.removed.size)
    == [0, 0, 15, 6, 2, 23, 2, 2, 0, 0, 7, 0, 0, 0, 0, 0, 0, 0, 0, 0]
  expect seasons[1].standing.size == 76 and seasons[19].standing.size == 19
}

test "a banana stays for cocoa that will need it once the timber has been harvested" {
  expect cuts(small_plan()) == [(5, at(40, 50)), (10, at(60, 50))]
  plan = with_harvest(small_plan(), at(50, 90), 15)
  expect cuts(plan) == [(5, at(40, 50))] and shades(plan, 0)[14..] == List.filled(6, 32)
  expect status_in(10, plan, forecast(plan)[9], plan.plot.plants[5]) == :needed_later(15)
}

test "a harvest goes ahead even if it leaves cocoa short" {
  plan = with_harvest(with_harvest(forest_plan(), at(70, 100), 6), at(140, 100), 6)
  expect shades(plan, 0)[4..6] == [56, 0] and forecast(plan)[5].standing == []
}
