// How the plants are tagged and measured out in the field.
import fields
import ./ground { Spot, in_meters }
import ./plot { Plant }
import ./species { Species }

// From north to south, and along each line from west to east.
pub fn in_walking_order(plants: [Plant]) -> List<Plant> {
  plants.sorted_by(plant => (plant.spot.y, plant.spot.x))
}

pub fn in_tag_order(plants: [Plant]) -> List<Plant> {
  in_walking_order(plants).sorted_by(plant => Int(plant.species))
}

// What's written on each stake, such as "B12" for the twelfth banana in walking order.
pub fn tags(plants: [Plant]) -> Map<Spot, Text> {
  var by_spot = Map<Spot, Text>(), counts = Map<Species, Int>()
  for plant in in_walking_order(plants) {
    edit count = counts.get_or_insert(plant.species, 0)
    count += 1
    by_spot[plant.spot] = "{plant.species.letter}{count}"
  }

  by_spot
}

// One species' stakes along a tape that's stretched from west to east, `south` of the north edge.
pub data StakeLine { south: Int, species: Species, count: Int, tags: Text, marks: Text }
pub StakeLine is fields.Fields

pub fn stake_lines(plants: [Plant]) -> List<StakeLine> {
  var marks_by_line = Map<(Int, Species), List<Int>>()
  for plant in in_walking_order(plants) {
    marks_by_line.get_or_insert((plant.spot.y, plant.species), []).push(plant.spot.x)
  }

  tag_at = tags(plants)
  var lines = List<StakeLine>()
  for line, marks in marks_by_line {
    (south, species) = line
    names = marks.filter_map(x => tag_at.get(Spot { x, y: south }))
    lines.push(StakeLine {
      south,
      species,
      count: marks.size,
      tags: if names.size == 1 { names[0] } else { "{names[0]}–{names[names.size - 1]}" },
      marks: runs(marks).map(run => run.text()).join("; "),
    })
  }

  lines
}

// Marks that are evenly spaced.
data Run { first: Int, step: Int, count: Size }

fn Run.text(self) -> Text {
  if @count == 1 { return in_meters(@first) }
  "{in_meters(@first)} to {in_meters(@first + (@count - 1) * @step)}, every {in_meters(@step)}"
}

// Three or more evenly spaced marks make a run, and any other mark stands alone.
fn runs(marks: [Int]) -> List<Run> {
  var found = List<Run>(), done = 0
  while done < marks.size {
    run = first_run(marks[done..])
    done += run.count
    found.push(run)
  }

  found
}

fn first_run(marks: [Int]) -> Run {
  step = if marks.size > 1 { marks[1] - marks[0] } else { 0 }
  var count = 1
  while count < marks.size and marks[count] - marks[count - 1] == step { count += 1 }
  Run { first: marks[0], step, count: if count >= 3 { count } else { 1 } }
}
