// A short way to write the marks along a tape.
import ./ground { in_meters }

// Marks that are evenly spaced.
pub data Run { first: Int, step: Int, count: Size }

pub fn Run.text(self) -> Text {
  if @count == 1 { return in_meters(@first) }
  "{in_meters(@first)} to {in_meters(@first + (@count - 1) * @step)}, every {in_meters(@step)}"
}

spec fn Run.marks(self) -> [Int] { range_list(0, @count).map(i => @first + i * @step) }

// The marks that someone gets by measuring these runs out.
pub spec fn measured(runs: [Run]) -> [Int] { runs.flat_map(run => run.marks()) }

// Three or more evenly spaced marks make a run, and any other mark stands alone.
pub fn runs(marks: [Int]) -> List<Run> {
  claim measured(result) == marks

  var found = List<Run>(), done = 0
  while done < marks.size {
    // The runs so far give just the marks so far.
    invariant 0 <= done <= marks.size and measured(found) == marks[..done]

    run = first_run(marks[done..])
    done += run.count
    found.push(run)
  }

  found
}

fn first_run(marks: [Int]) -> Run {
  require marks.size > 0
  claim 1 <= result.count <= marks.size and result.marks() == marks[..result.count]

  step = if marks.size > 1 { marks[1] - marks[0] } else { 0 }
  var count = 1
  while count < marks.size and marks[count] - marks[count - 1] == step { count += 1 }

  Run { first: marks[0], step, count: if count >= 3 { count } else { 1 } }
}

// Splits `numbers` wherever one doesn't follow on from the last.
pub fn unbroken_runs(numbers: [Int]) -> List<Run> {
  claim measured(result) == numbers
  claim every run in result { run.step == 1 and run.count > 0 }

  var found = List<Run>(), done = 0
  while done < numbers.size {
    run = first_unbroken_run(numbers[done..])
    done += run.count
    found.push(run)
  }

  found
}

fn first_unbroken_run(numbers: [Int]) -> Run {
  require numbers.size > 0
  claim 1 <= result.count <= numbers.size and result.marks() == numbers[..result.count]

  var count = 1
  while count < numbers.size and numbers[count] - numbers[count - 1] == 1 { count += 1 }

  Run { first: numbers[0], step: 1, count }
}
