// How the plants are measured out in the field.
import fields
import ./ground { Spot }
import ./plant { Plant, in_walking_order, is_a_walk }
import ./runs { Run, measured, runs, unbroken_runs }
import ./plot { Plot }
import ./species { Species }
import ./tags { number_on, numbers_by_spot, tag, tag_on }

// One species' `count` plants along a tape that's stretched from west to east, `south` of the north
// edge. `runs` gives their places, and `numbers` their tags' numbers, in the same order.
pub data StakeLine { south: Int, species: Species, count: Int, runs: List<Run>, numbers: List<Run> }
pub StakeLine is fields.Fields

pub fn StakeLine.tags(self) -> Text { @numbers.map(run => tag_range(@species, run)).join(", ") }

fn tag_range(species: Species, numbers: Run) -> Text {
  first = tag(species, numbers.first)
  if numbers.count == 1 { return first }
  "{first}–{tag(species, numbers.first + numbers.count - 1)}"
}

pub fn StakeLine.marks(self) -> Text { @runs.map(run => run.text()).join("; ") }

pub spec fn StakeLine.has_mark_for(self, plant: Plant) -> Bool {
  @south == plant.spot.y and @species == plant.species and measured(@runs).has(plant.spot.x)
}

pub spec fn StakeLine.has_tag(self, text: [u8]) -> Bool {
  any number in measured(@numbers) { text == @species.letter.bytes + signed_decimal(number) }
}

// Whether each of the line's marks has one of the `chosen` plants, of its species, whose number is
// the one that the line gives it. The marks differ, so no plant is given twice.
spec fn StakeLine.is_true_to(self, plot: Plot, chosen: [Plant]) -> Bool {
  (marks, given) = (measured(@runs), measured(@numbers))
  is_eastward = every i in 1..marks.size { marks[i - 1] < marks[i] }
  marks.size == @count
    and given.size == @count
    and @count > 0
    and is_eastward
    and every i, x in marks {
      any plant in plot.plants {
        chosen.has(plant)
          and plant.spot.x == x
          and plant.spot.y == @south
          and plant.species == @species
          and number_on(plot.plants, plant) == given[i]
      }
    }
}

// Whether the lines give just the `chosen` plants of the plot, each once.
pub spec fn give_just(lines: [StakeLine], plot: Plot, chosen: [Plant]) -> Bool {
  is_one_line_each = lines.all_distinct(line => (line.south, line.species))
  has_them_all = every plant in plot.plants {
    if chosen.has(plant) {
      any line in lines { line.has_mark_for(plant) }
    }
  }

  has_no_others = every line in lines { line.is_true_to(plot, chosen) }
  ranges_skip_no_number = every line in lines {
    every run in line.numbers { run.step == 1 and run.count > 0 }
  }

  is_one_line_each and has_them_all and has_no_others and ranges_skip_no_number
}

// Whether someone goes by the tape or by the tags, the lines send them to no other plant.
pub proof fn lines_lead_to_no_other(
  lines: [StakeLine],
  plot: Plot,
  chosen: [Plant],
  line: StakeLine,
  found: Plant,
) {
  require give_just(lines, plot, chosen) and lines.has(line) and plot.plants.has(found)
  claim if line.has_mark_for(found) { chosen.has(found) }
  claim if line.has_tag(tag_on(plot.plants, found)) { chosen.has(found) }

  prove line.is_true_to(plot, chosen)

  prove every plant in plot.plants {
    tag_on(plot.plants, plant) != tag_on(plot.plants, found) or plant == found
  }
}

pub fn stake_lines(plot: Plot) -> List<StakeLine> {
  claim give_just(result, plot, plot.plants.filter(plant => plant.today is none))

  // From the field: a plant has a stake at its place unless it's already standing there.
  claim every plant in plot.plants {
    (any line in result { line.has_mark_for(plant) }) == (plant.today is none)
  }

  lines_to(plot, plot.plants.filter(plant => not plant.is_old()))
}

// The lines that lead to some of the plot's plants.
pub fn lines_to(plot: Plot, chosen: [Plant]) -> List<StakeLine> {
  claim give_just(result, plot, chosen)

  (number_at, wanted) = (numbers_by_spot(plot.plants), Set.of(chosen))
  walk = in_walking_order(plot.plants.filter(plant => wanted.has(plant)))
  prove is_a_walk(walk)
  groups = walk.group_by(plant => (plant.spot.y, plant.species))
  var lines = List<StakeLine>()
  for (south, species), plants in groups {
    invariant lines.all_distinct(line => (line.south, line.species))
    invariant every line in lines {
      not _rest.has((line.south, line.species)) and line.is_true_to(plot, chosen)
    }

    invariant every plant in walk {
      _rest.has((plant.spot.y, plant.species)) or any line in lines { line.has_mark_for(plant) }
    }

    prove plants == walk.filter(plant => plant.spot.y == south and plant.species == species)
    lines.push(stake_line(plot, chosen, plants, number_at))
  }

  lines
}

// `plants` are of one species, and on one line from west to east.
fn stake_line(
  plot: Plot,
  chosen: [Plant],
  plants: [Plant],
  number_at: Map<Spot, Int>,
) -> StakeLine {
  proved require plants.size > 0 and is_a_walk(plants)
  proved require every plant in plants {
    plot.plants.has(plant)
      and chosen.has(plant)
      and plant.spot.y == plants[0].spot.y
      and plant.species == plants[0].species
      and number_at.get(plant.spot) == number_on(plot.plants, plant)
  }

  claim result.is_true_to(plot, chosen) and every plant in plants { result.has_mark_for(plant) }

  StakeLine {
    south: plants[0].spot.y,
    species: plants[0].species,
    count: plants.size,
    runs: runs(plants.map(plant => Int(plant.spot.x))),
    numbers: unbroken_runs(plants.map(plant => number_at[plant.spot])),
  }
}
