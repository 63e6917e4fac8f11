test "measuring out the runs gives exactly the marks" (is_wide_gap: List<Bool>) {
  var marks = List<Int>()
  for is_wide in is_wide_gap {
    marks.push((marks.last() else 0) + if is_wide { 45 } else { 30 })
  }

  expect runs(marks).flat_map(run => List.filled_by(run.count, i => run.first + i * run.step))
    == marks
}
