// How the plants are tagged and measured out in the field.
import fields
import ./ground { Spot, in_meters }
import ./plot { Plant, Plot }
import ./species { Species }

// From north to south, and along each line from west to east.
spec fn comes_before(a: Spot, b: Spot) -> Bool { a.y < b.y or a.y == b.y and a.x < b.x }

// What claims mean by a plant's number and its tag, such as "B12" for the twelfth banana on the
// walk.
spec fn number_among(plants: [Plant], plant: Plant) -> Int {
  1 + plants.count(other => other.species == plant.species and comes_before(other.spot, plant.spot))
}

pub spec fn tag_on(plot: Plot, plant: Plant) -> [u8] {
  plant.species.letter.bytes + signed_decimal(number_among(plot.plants, plant))
}

// No tag can send someone to the wrong plant.
pub proof fn tags_are_unique(plot: Plot, a: Plant, b: Plant) {
  require plot.plants.has(a) and plot.plants.has(b)
  claim if tag_on(plot, a) == tag_on(plot, b) { a == b }
}

pub fn in_walking_order(plants: [Plant]) -> List<Plant> {
  plants.sorted_by(plant => (plant.spot.y, plant.spot.x))
}

pub fn in_tag_order(plants: [Plant]) -> List<Plant> {
  claim is_permutation(result, plants)

  in_walking_order(plants).sorted_by(plant => Int(plant.species))
}

fn numbers(plot: Plot) -> Map<Spot, Int> {
  claim every plant in plot.plants { result.get(plant.spot) == number_among(plot.plants, plant) }

  var by_spot = Map<Spot, Int>(), counts = Map<Species, Int>()
  walk = in_walking_order(plot.plants)
  for done, plant in walk {
    invariant every species: Species {
      (counts.get(species) else 0) == walk[..done].count(it => it.species == species)
    }

    invariant every i in 0..done { by_spot.get(walk[i].spot) == number_among(walk, walk[i]) }

    proof number_is_place_on_walk(walk, done)

    edit count = counts.get_or_insert(plant.species, 0)
    count += 1
    by_spot[plant.spot] = count
  }

  by_spot
}

spec fn is_a_walk(plants: [Plant]) -> Bool {
  every i in 0..plants.size {
    every j in 0..i { comes_before(plants[j].spot, plants[i].spot) }
  }
}

proof fn number_is_place_on_walk(walk: [Plant], i: Int) {
  require is_a_walk(walk) and 0 <= i < walk.size
  claim number_among(walk, walk[i]) == 1 + walk[..i].count(it => it.species == walk[i].species)
}

fn tag(species: Species, number: Int) -> Text { "{species.letter}{number}" }

// What's written on each stake.
pub fn tags(plot: Plot) -> Map<Spot, Text> {
  claim every plant in plot.plants {
    result.get(plant.spot) is some(text) and text == tag_on(plot, plant)
  }

  number_at = numbers(plot)
  Map.of(plot.plants, plant => (plant.spot, tag(plant.species, number_at[plant.spot])))
}

// One species' stakes along a tape that's stretched from west to east, `south` of the north edge.
pub data StakeLine { south: Int, species: Species, count: Int, tags: Text, marks: Text }
pub StakeLine is fields.Fields

pub fn stake_lines(plot: Plot) -> List<StakeLine> {
  var marks_by_line = Map<(Int, Species), List<Int>>()
  for plant in in_walking_order(plot.plants) {
    marks_by_line.get_or_insert((plant.spot.y, plant.species), []).push(plant.spot.x)
  }

  tag_at = tags(plot)
  var lines = List<StakeLine>()
  for line, marks in marks_by_line {
    (south, species) = line
    names = marks.filter_map(x => tag_at.get(Spot { x, y: south }))
    lines.push(StakeLine {
      south,
      species,
      count: marks.size,
      tags: if names.size == 1 { names[0] } else { "{names[0]}–{names[names.size - 1]}" },
      marks: runs(marks).map(run => run.text()).join("; "),
    })
  }

  lines
}

// Marks that are evenly spaced.
data Run { first: Int, step: Int, count: Size }

fn Run.text(self) -> Text {
  if @count == 1 { return in_meters(@first) }
  "{in_meters(@first)} to {in_meters(@first + (@count - 1) * @step)}, every {in_meters(@step)}"
}

// Three or more evenly spaced marks make a run, and any other mark stands alone.
fn runs(marks: [Int]) -> List<Run> {
  var found = List<Run>(), done = 0
  while done < marks.size {
    run = first_run(marks[done..])
    done += run.count
    found.push(run)
  }

  found
}

fn first_run(marks: [Int]) -> Run {
  step = if marks.size > 1 { marks[1] - marks[0] } else { 0 }
  var count = 1
  while count < marks.size and marks[count] - marks[count - 1] == step { count += 1 }
  Run { first: marks[0], step, count: if count >= 3 { count } else { 1 } }
}
