// The plan that a first visit opens with.
import ./ground { Spot }
import ./layout { fill, grid, row }
import ./plan { Plan }
import ./plot { Plot }

pub fn example_plan() -> Plan {
  var plot = Plot(360, 240)
  fill(edit plot, :cocoa, 3.0)
  between_rows = grid(plot, 3.0)
  plot.add_all(:terminalia, [at(60, 60), at(300, 60), at(180, 180)])
  plot.add_all(:mahogany, [at(180, 60), at(60, 180), at(300, 180)])
  plot.add_all(:gliricidia, [at(120, 120), at(240, 120)])
  plot.add_all(:banana, between_rows)

  // The family eats from the bananas by the path.
  for spot in row(at(120, 210), at(180, 210), 3.0) { plot.set_kept(spot, true) }

  Plan { name: "Example plot", plot }
}

fn at(x: Int, y: Int) -> Spot { Spot { x, y } }

test "the example has twelve rows of eight cocoa trees, and a shade tree in every gap" {
  plot = example_plan().plot
  expect plot.cocoa().size == 12 * 8 and plot.shade_trees().size == 11 * 7
  expect plot.plants.count(plant => plant.is_kept) == 3
}
