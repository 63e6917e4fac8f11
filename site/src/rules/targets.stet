// How much shade the cocoa should have as it grows up.
import ./shade { Percent, Year, last_year }

pub table Verdict | label: Str {
  too_little      | "Too little shade"
  in_range        | "On target"
  too_much        | "Too much shade"
}

pub data Target { minimum: Percent, maximum: Percent } where minimum <= maximum

pub fn Target.judge(self, shade: Percent) -> Verdict {
  claim (result == :too_little) == (shade < @minimum)
  claim (result == :too_much) == (shade > @maximum)

  if shade < @minimum { :too_little } else if shade > @maximum { :too_much } else { :in_range }
}

// Each end stops at the other.
pub fn Target.with_minimum(self, percent: Percent) -> Target {
  Target { ..self, minimum: min(percent, @maximum) }
}

pub fn Target.with_maximum(self, percent: Percent) -> Target {
  Target { ..self, maximum: max(percent, @minimum) }
}

pub table Stage | label: Str {
  seedling      | "Seedlings"
  young         | "Young cocoa"
  bearing       | "Bearing cocoa"
}

pub data Targets {
  seedling: Target = Target { minimum: 35, maximum: 70 },
  young: Target = Target { minimum: 30, maximum: 55 },
  bearing: Target = Target { minimum: 20, maximum: 40 },
  young_from: Year = 3,
  bearing_from: Year = 6,
} where 1 < young_from < bearing_from

pub fn Targets.years_of(self, stage: Stage) -> (Int, Int) {
  match stage {
    :seedling => (1, @young_from - 1)
    :young => (@young_from, @bearing_from - 1)
    :bearing => (@bearing_from, last_year)
  }
}

pub fn Targets.stage_in(self, year: Year) -> Stage {
  claim @years_of(result).0 <= year <= @years_of(result).1

  if year < @young_from { :seedling } else if year < @bearing_from { :young } else { :bearing }
}

pub fn Targets.get(self, stage: Stage) -> Target {
  match stage {
    :seedling => @seedling
    :young => @young
    :bearing => @bearing
  }
}

pub fn Targets.in_year(self, year: Year) -> Target {
  claim if year < @young_from { result == @seedling }
  claim if @young_from <= year < @bearing_from { result == @young }
  claim if year >= @bearing_from { result == @bearing }

  @get(@stage_in(year))
}

pub fn Targets.set(edit self, stage: Stage, target: Target) {
  claim every other: Stage {
    @get(other) == (if other == stage { target } else { (old self).get(other) })
      and @years_of(other) == (old self).years_of(other)
  }

  match stage {
    :seedling => @seedling = target
    :young => @young = target
    :bearing => @bearing = target
  }
}

// Every stage has to be left with at least a year.
pub fn Targets.may_begin(self, stage: Stage, year: Int) -> Bool {
  match stage {
    :seedling => false
    :young => 1 < year < @bearing_from
    :bearing => @young_from < year <= last_year
  }
}

// Returns false if the stage may not begin then.
pub fn Targets.begin(edit self, stage: Stage, year: Int) -> Bool {
  claim if result { @years_of(stage).0 == year } else { identical(self, old self) }

  if not @may_begin(stage, year) { return false }
  if stage == :young { @young_from = year } else { @bearing_from = year }
  true
}

test "both ends of a target are on target" {
  target = Target { minimum: 20, maximum: 40 }
  verdicts = [19, 20, 40, 41].map(shade => target.judge(shade))
  expect verdicts == [:too_little, :in_range, :in_range, :too_much]
}

test "one end of a target stops at the other" {
  target = Target { minimum: 20, maximum: 40 }
  expect target.with_minimum(50) == Target { minimum: 40, maximum: 40 }
  expect target.with_maximum(10) == Target { minimum: 20, maximum: 20 }
}

test "each stage lasts until the next begins, and has at least a year" {
  var targets = Targets {}
  expect [1, 2, 3, 5, 6, 20].map(year => targets.in_year(year).minimum) == [35, 35, 30, 30, 20, 20]
  expect not targets.begin(:young, 6) and not targets.begin(:bearing, 21)
  expect targets.begin(:bearing, 4) and targets.stage_in(4) == :bearing
}
