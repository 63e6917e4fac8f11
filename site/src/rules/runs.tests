test "measuring out the runs gives exactly the marks" (is_wide_gap: List<Bool>) {
  var marks = List<Int>()
  for is_wide in is_wide_gap {
    marks.push((marks.last() else 0) + if is_wide { 45 } else { 30 })
  }

  expect runs(marks).flat_map(run => List.filled_by(run.count, i => run.first + i * run.step))
    == marks
}

test "numbers make a run only where they run on" {
  found = unbroken_runs([70, 2, 3, 4, 6, 8, 10, 9, 11, 12])
  expect found.map(run => (run.first, run.count))
    == [(70, 1), (2, 3), (6, 1), (8, 1), (10, 1), (9, 1), (11, 2)]
  expect unbroken_runs([]) == []
}
