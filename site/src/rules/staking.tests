fn plant(species: Species, x: Int, y: Int) -> Plant { Plant { spot: Spot { x, y }, species } }

test "lines and tags follow the walk, whatever order things were planted in" {
  plants = [plant(:banana, 30, 60), plant(:mahogany, 60, 30)]
    + [150, 30, 90, 205, 120].map(x => plant(:banana, x, 30))
  expect stake_lines(plants).map(line => "{line.south} {line.count} {line.tags}: {line.marks}")
    == ["30 5 B1–B5: 3 m; 9 m to 15 m, every 3 m; 20.5 m", "30 1 M1: 6 m", "60 1 B6: 3 m"]
}

test "measuring out the runs gives exactly the marks" (is_wide_gap: List<Bool>) {
  var marks = List<Int>()
  for is_wide in is_wide_gap {
    marks.push((marks.last() else 0) + if is_wide { 45 } else { 30 })
  }

  expect runs(marks).flat_map(run => List.filled_by(run.count, i => run.first + i * run.step))
    == marks
}
