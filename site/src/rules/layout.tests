import random
import ../testing/plans { at, old_tree }
import ./plot { Side }
import ./species { plantable }

test "a row runs the way that it's mostly drawn, and doesn't pass its end" {
  expect row(at(10, 10), at(99, 25), 3.0) == [at(10, 10), at(40, 10), at(70, 10)]
  expect row(at(10, 50), at(20, 0), 2.5) == [at(10, 50), at(10, 25), at(10, 0)]
  expect row(at(10, 10), at(10, 10), 3.0) == [at(10, 10)]
}

test "a grid is centered on an empty plot" {
  expect grid(Plot(240, 130), 12.0) == [at(60, 65), at(180, 65)]
  expect grid(Plot(100, 100), 50.0) == [at(50, 50)]
}

test "a second grid goes between the rows of the first" {
  var plot = Plot(120, 120)
  plot.add_all(:cocoa, grid(plot, 3.0))
  expect plot.plants.size == 16 and plot.plants[0].spot == at(15, 15)
  expect grid(plot, 3.0) == [30, 60, 90].flat_map(y => [30, 60, 90].map(x => at(x, y)))
}

test "any plot has a grid, inside its edges" (width: Side, length: Side, spacing: Spacing) {
  spots = grid(Plot(width, length), spacing)
  expect not spots.is_empty() and spots.all(spot => 0 < spot.x < width and 0 < spot.y < length)
}

test "timber finds room in a plot that's full of cocoa and bananas" {
  var plot = Plot(360, 240)
  fill(edit plot, :cocoa, 3.0)
  fill(edit plot, :banana, 3.0)
  expect fill(edit plot, :terminalia, 12.0) == 0
  expect plot.plants.size == 96 + 77 + 6
}

test "a second kind of timber goes between the first" {
  var plot = Plot(360, 240)
  fill(edit plot, :terminalia, 12.0)
  expect timber_grid(plot, 12.0) == [at(120, 120), at(240, 120)]
}

test "bananas stay in the gaps between cocoa, and give up those that other trees have" {
  var plot = Plot(360, 240)
  fill(edit plot, :cocoa, 3.0)
  fill(edit plot, :gliricidia, 6.0)
  expect fill(edit plot, :banana, 3.0) == 6 * 4
  expect plot.shade_trees().all(tree => tree.spot.x % 30 == 0 and tree.spot.y % 30 == 0)
}

test "filling again leaves a kept tree where it is" {
  var plot = Plot(120, 120)
  fill(edit plot, :banana, 3.0)
  plot.set_kept(at(15, 15), true)
  fill(edit plot, :banana, 6.0)
  expect plot.plants.size == 1 + 4
  expect plot.plants.filter(plant => plant.is_kept).map(plant => plant.spot) == [at(15, 15)]
}

test "one stray tree costs the cocoa one spot, and no rows" {
  var plot = Plot(360, 240)
  plot.add_all(:mahogany, [at(45, 45)])
  fill(edit plot, :cocoa, 3.0)
  expect plot.cocoa().size >= 95
  expect plot.shade_trees().map(tree => tree.spot) == [at(45, 45)]
}

test "cocoa gets at least an empty plot's grid, less the spots that have no room" (seed: u32) {
  var rng = random.new(seed)

  // Half the time the sides are whole steps, so that a slide can push a row off the plot.
  step = 10 + 5 * rng.below(10)
  sides = List.filled_by(2, _ => 100 + rng.below(200))
  unit = if rng.below(2) == 0 { step } else { 1 }
  var plot = Plot(sides[0].ceil_div(unit) * unit, sides[1].ceil_div(unit) * unit)
  var empty = copy plot
  fill(edit empty, :cocoa, Meters.units(step))

  if rng.below(3) == 0 {
    fill(edit plot, :banana, Meters.units(20 + 5 * rng.below(10)))
  }

  for _ in 0..rng.below(12) {
    spot = at(rng.below(plot.width + 1), rng.below(plot.length + 1))
    plot.add_all(plantable[rng.below(plantable.size)], [spot])
  }

  trees = plot.shade_trees()
  least = empty.cocoa().count(spot => trees.all(tree => tree.spot.squared_distance(spot) >= 100))
  fill(edit plot, :cocoa, Meters.units(step))
  expect plot.cocoa().size >= least and plot.shade_trees() == trees
}

test "cocoa still goes between bananas that have taken its spots" {
  var plot = Plot(120, 120)
  fill(edit plot, :banana, 3.0)
  expect fill(edit plot, :cocoa, 3.0) == 0
  expect plot.cocoa() == [30, 60, 90].flat_map(y => [30, 60, 90].map(x => at(x, y)))
}

test "filling and clearing spare an old tree, and cocoa gives it room" {
  var plot = Plot(360, 240)
  tree = old_tree(:mahogany, at(45, 45), 9.5)
  plot.add(tree)
  fill(edit plot, :mahogany, 12.0)
  expect plot.plants.size > 1
  plot.erase_species(:mahogany)
  expect plot.plants == [tree]
  fill(edit plot, :cocoa, 3.0)
  expect plot.cocoa().size >= 95
  expect plot.cocoa().all(spot => spot.squared_distance(tree.spot) >= 100)
}

test "an old tree takes out the planned plants under 1 m away, unless an old one is that near" {
  var plot = Plot(100, 100)
  plot.add_all(:cocoa, [at(41, 50), at(57, 57), at(56, 42), at(50, 70)])
  today = OldTree { width: 8.0 }
  expect place_old_tree(edit plot, :other, at(50, 50), today)
  expect plot.plants.map(plant => plant.spot) == [at(56, 42), at(50, 70), at(50, 50)]

  before = copy plot
  expect not place_old_tree(edit plot, :banana, at(55, 45), today)
  expect not place_old_tree(edit plot, :banana, at(50, 101), today) and plot == before
  expect place_old_tree(edit plot, :banana, at(50, 60), today) and plot.plants.size == 4
}
