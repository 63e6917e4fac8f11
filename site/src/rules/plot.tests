import json
import ../testing/plans { at, old_tree }
import ./species { plantable }

fn Plot.spots(self) -> List<Spot> { @plants.map(plant => plant.spot) }

test "a plant needs a meter of room, inside the plot" {
  var plot = Plot(200, 100)
  plot.add_all(:cocoa, [at(50, 50), at(59, 50), at(57, 57), at(56, 58), at(200, 100), at(50, 101)])
  expect plot.spots() == [at(50, 50), at(56, 58), at(200, 100)]
}

test "a moved tree stays kept, and may move less than a meter" {
  var plot = Plot(100, 100)
  plot.add_all(:banana, [at(20, 20), at(50, 50)])
  plot.set_kept(at(20, 20), true)
  expect plot.move(at(20, 20), at(25, 20))
  expect plot.plant_at(at(25, 20)) == Plant { spot: at(25, 20), species: :banana, is_kept: true }
  expect not plot.move(at(25, 20), at(45, 50))
  expect not plot.move(at(20, 20), at(80, 80))
}

test "the nearest plant is found only within reach" {
  var plot = Plot(100, 100)
  expect plot.nearest(at(0, 0), 10) is none
  plot.add_all(:cocoa, [at(20, 20), at(30, 20)])
  expect plot.nearest(at(26, 20), 10)?.spot == at(30, 20)
  expect plot.nearest(at(41, 20), 10) is none
}

test "erasing and shrinking drop just the plants that they cover" {
  var plot = Plot(300, 300)
  plot.add_all(:cocoa, [at(10, 10), at(40, 10), at(70, 10), at(200, 100), at(100, 200)])
  plot.add_all(:banana, [at(70, 70)])
  plot.erase(Area { from: at(40, 30), to: at(0, 0) })
  plot.resize(200, 100)
  expect plot.spots() == [at(70, 10), at(200, 100), at(70, 70)]
  plot.erase_species(:cocoa)
  expect plot.spots() == [at(70, 70)]
}

test "a kept tree stays kept as the plot grows or shrinks, even on the new edge" {
  var plot = Plot(300, 300)
  plot.add_all(:banana, [at(20, 20), at(200, 100), at(210, 50)])
  for spot in [at(200, 100), at(210, 50)] { plot.set_kept(spot, true) }
  plot.resize(400, 400)
  expect plot.plants.map(plant => plant.is_kept) == [false, true, true]
  plot.resize(200, 100)
  expect plot.plants.map(plant => plant.is_kept) == [false, true]
}

test "marking bare ground, or planting on a kept tree, changes nothing" {
  var plot = Plot(100, 100)
  plot.add(Plant { spot: at(20, 20), species: :banana, is_kept: true })
  before = copy plot
  plot.set_kept(at(21, 20), false)
  expect plot.add_all(:banana, [at(20, 20)]) == 1 and plot == before
}

test "a plot that was saved before tags could be fixed is a draft" {
  saved = `{"width":100,"length":100,"plants":[{"spot":{"x":20,"y":20},"species":"banana","is_kept":true}]}`
  plot = json.decode<Plot>(saved)
  expect not plot.has_fixed_tags() and json.encode(plot) == saved
}

test "a saved plot is refused if it gives a tag twice, or would come to" {
  var plot = Plot(100, 100)
  plot.add_all(:banana, [at(20, 20), at(50, 20)])
  plot.add_all(:cocoa, [at(20, 50)])
  plot.fix_tags()
  saved = json.encode(plot)
  expect json.decode<Plot>(saved) == plot

  (sound, damaged) = each(
    (`"number":2`, `"number":1`),
    (`"number":2`, `"number":3`),
    (`"number":2`, `"number":0`),
    (`,"number":2`, ""),
    (`["banana",2]`, `["banana",1]`),
    (`["mahogany",0]`, `["mahogany",-1]`),
    (`"issued"`, `"unknown"`),
  )
  expect json.try_decode<Plot>(saved.replace(sound, damaged)) is none
}

test "a tree is switched with its tag and its mark, but cocoa stays planned and an Other tree old" {
  var plot = Plot(100, 100)
  plot.add_all(:cocoa, [at(20, 20)])
  plot.add(old_tree(:other, at(40, 20), 10.0))
  plot.add(Plant { spot: at(60, 20), species: :banana, is_kept: true })
  plot.fix_tags()
  (before, today) = (copy plot, OldTree { width: 3.0 })
  plot.set_today(at(20, 20), today)
  plot.set_today(at(40, 20), none)
  plot.set_today(at(80, 20), today)
  expect plot == before
  plot.set_today(at(60, 20), today)
  expect plot.plants[2]
    == Plant { spot: at(60, 20), species: :banana, is_kept: true, number: 1, today }
  plot.set_today(at(60, 20), none)
  expect plot == before
}

test "a saved plot is refused for old cocoa, a planned Other tree or a figure out of range" {
  var plot = Plot(100, 100)
  plot.add(old_tree(:banana, at(20, 20), 4.0))
  plot.add(Plant {
    spot: at(40, 20),
    species: :other,
    today: OldTree { width: 12.5, density: 60, name: "Iroko" },
  })

  plot.add_all(:mahogany, [at(60, 20)])
  saved = json.encode(plot)
  expect json.decode<Plot>(saved) == plot

  (sound, damaged) = each(
    (`"banana"`, `"cocoa"`),
    (`"mahogany"`, `"other"`),
    (`"width":4.0`, `"width":0.9`),
    (`"width":12.5`, `"width":40.1`),
    (`"width":12.5,`, ""),
    (`"density":60`, `"density":0`),
    (`"density":60`, `"density":100`),
  )
  expect json.try_decode<Plot>(saved.replace(sound, damaged)) is none
}

test "a plot that was saved before there were old trees has none, and keeps its fixed tags" {
  plants = `"plants":[{"spot":{"x":20,"y":20},"species":"banana","is_kept":false,"number":1}]`
  highest = `[["cocoa",0],["banana",1],["gliricidia",0],["terminalia",0],["mahogany",0]]`
  var plot = json.decode<Plot>(
    `{"width":100,"length":100,` + plants + `,"issued":{"highest":` + highest + `}}`
  )
  expect plot.plants == [Plant { spot: at(20, 20), species: :banana, number: 1 }]
  plot.add(old_tree(:other, at(50, 50), 10.0))
  expect plot.plants[1].number == 1
}

fn Plot.harvest_years(self) -> List<HarvestYear?> { @plants.map(plant => plant.harvest_year) }

// A plant of each species, in a row from (0, 20) to (100, 20).
fn one_of_each() -> Plot {
  var plot = Plot(100, 100)
  for i, species in plantable { plot.add_all(species, [at(20 * i, 20)]) }
  plot.add(old_tree(:other, at(100, 20), 10.0))
  plot
}

test "only timber and Other trees take a harvest year, and it can be canceled" {
  var plot = one_of_each()
  for spot in plot.spots() + [at(50, 50)] { plot.set_harvest_year(spot, 6) }
  expect plot.harvest_years() == [none, none, none, 6, 6, 6]
  for spot in plot.spots() { plot.set_harvest_year(spot, none) }
  expect plot == one_of_each()
}

test "a kept tree takes no harvest year, and keeping a tree cancels its harvest" {
  var plot = one_of_each()
  for spot in plot.spots() { plot.set_harvest_year(spot, 6) }
  plot.set_kept(at(60, 20), false)
  plot.set_kept(at(80, 20), true)
  plot.set_harvest_year(at(80, 20), 9)
  expect plot.harvest_years() == [none, none, none, 6, none, 6] and plot.plants[4].is_kept
}

test "a harvest year stays with a tree that's switched, moved or renumbered, but not cleared" {
  var plot = one_of_each()
  plot.set_harvest_year(at(60, 20), 6)
  plot.fix_tags()
  plot.set_today(at(60, 20), OldTree { width: 3.0 })
  expect plot.move(at(60, 20), at(60, 70))
  plot.release_tags()
  plot.set_today(at(60, 70), none)
  expect plot.plant_at(at(60, 70))
    == Plant { spot: at(60, 70), species: :terminalia, harvest_year: 6 }
  plot.erase_species(:terminalia)
  expect plot.plant_at(at(60, 70)) is none
}

test "a saved plot is refused for a harvest year that's out of range, or on the wrong plant" {
  var plot = Plot(100, 100)
  plot.add(Plant { spot: at(20, 20), species: :mahogany, harvest_year: each(2, 20) })
  saved = json.encode(plot)
  expect json.decode<Plot>(saved) == plot

  year = `"harvest_year":` + "{plot.plants[0].harvest_year else 0}"
  (sound, damaged) = each(
    (year, `"harvest_year":1`),
    (year, `"harvest_year":21`),
    (year, `"harvest_year":7.5`),
    (year, `"harvest_year":"soon"`),
    (`"mahogany"`, `"cocoa"`),
    (`"mahogany"`, `"banana"`),
    (`"mahogany"`, `"gliricidia"`),
    (`"is_kept":false`, `"is_kept":true`),
  )
  expect json.try_decode<Plot>(saved.replace(sound, damaged)) is none
}

test "a plot that was saved before there were harvests has none" {
  tree = `{"spot":{"x":20,"y":20},"species":"mahogany","is_kept":true,"today":{"width":9.0,"density":50,"name":""}}`
  saved = `{"width":100,"length":100,"plants":[` + tree + `]}`
  plot = json.decode<Plot>(saved)
  expect plot.harvest_years() == [none] and json.encode(plot) == saved
}
