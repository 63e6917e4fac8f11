import ../helpers { at }

test "lines and tags follow the walk, whatever order things were planted in" {
  var plot = Plot(300, 100)
  plot.add_all(:banana, [at(30, 60)])
  plot.add_all(:mahogany, [at(60, 30)])
  plot.add_all(:banana, [150, 30, 90, 205, 120].map(x => at(x, 30)))
  expect stake_lines(plot).map(line => "{line.south} {line.count} {line.tags}: {line.marks}")
    == ["30 5 B1–B5: 3 m; 9 m to 15 m, every 3 m; 20.5 m", "30 1 M1: 6 m", "60 1 B6: 3 m"]
}

test "measuring out the runs gives exactly the marks" (is_wide_gap: List<Bool>) {
  var marks = List<Int>()
  for is_wide in is_wide_gap {
    marks.push((marks.last() else 0) + if is_wide { 45 } else { 30 })
  }

  expect runs(marks).flat_map(run => List.filled_by(run.count, i => run.first + i * run.step))
    == marks
}

test "each species has its own letter, and is numbered from 1" {
  var plot = Plot(100, 100)
  for i, species in Species.all { plot.add_all(species, [at(i * 10, 50), at(i * 10, 20)]) }
  expect plot.plants.map(plant => tags(plot)[plant.spot]).join(" ")
    == "C2 C1 B2 B1 G2 G1 T2 T1 M2 M1"
}
