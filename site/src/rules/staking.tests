import random
import ../testing/plans { at, old_tree }
import ./ground { Area, Meters }
import ./layout { fill, place_old_tree, row }
import ./plant { OldTree }
import ./species { Plantable, ShadeSpecies, plantable }

test "lines and tags follow the walk, whatever order things were planted in" {
  var plot = Plot(300, 100)
  plot.add_all(:banana, [at(30, 60)])
  plot.add_all(:mahogany, [at(60, 30)])
  plot.add_all(:banana, [150, 30, 90, 205, 120].map(x => at(x, 30)))
  expect stake_lines(plot).map(line => "{line.south} {line.count} {line.tags()}: {line.marks()}")
    == ["30 5 B1–B5: 3 m; 9 m to 15 m, every 3 m; 20.5 m", "30 1 M1: 6 m", "60 1 B6: 3 m"]
}

test "each species has its own letter, and is numbered from 1" {
  var plot = Plot(100, 100)
  for i, species in plantable { plot.add_all(species, [at(i * 10, 50), at(i * 10, 20)]) }
  for y in [50, 20] { plot.add(old_tree(:other, at(90, y), 10.0)) }
  plot.add(old_tree(:mahogany, at(90, 35), 10.0))
  expect plot.plants.map(plant => tags(plot)[plant.spot]).join(" ")
    == "C2 C1 B2 B1 G2 G1 T2 T1 M3 M1 O2 O1 M2"
}

// Rows at odd spacings on a few lines, so that they interleave and break each other's runs. Half
// of these plots have their tags fixed along the way, and in half some of the trees are old.
fn tangled_plot(seed: u32) -> Plot {
  var rng = random.new(seed), plot = Plot(400, 100)
  fixed_at = rng.below(24)
  for turn in 0..12 {
    if turn == fixed_at { plot.fix_tags() }
    south = rng.below(4) * 13
    (from, to) = (at(rng.below(401), south), at(rng.below(401), south))
    plot.add_all(Species.all[rng.below(3)], row(from, to, Meters.units(10 + rng.below(50))))
  }

  if rng.below(2) == 0 { return plot }
  for tree in plot.shade_trees() {
    if rng.below(4) == 0 { plot.set_today(tree.spot, OldTree { width: 5.0 }) }
  }

  plot
}

// Reads "3 m; 9 m to 15 m, every 3 m" as someone with a tape would.
fn read_marks(text: Str) -> List<Int> {
  var marks = List<Int>()
  for part in text.split_text("; ") {
    figures = part.words().list().filter_map(word => Meters.read(word)).map(length => length.units)
    if figures is [from, to, step] {
      for mark in from..=to by step { marks.push(mark) }
    } else {
      marks.extend(figures)
    }
  }

  marks
}

// Reads "B70, B9–B11" as B70, B9, B10 and B11.
fn read_tags(text: Str) -> List<Text> {
  text.split_text(", ").list().flat_map(part => read_range(part))
}

fn read_range(text: Str) -> List<Text> {
  (first, some(last)) = text.cut_text("–") else return [text]
  (from, to) =
    (first[1..].to_int() else panic("no number"), last[1..].to_int() else panic("no number"))
  List.filled_by(to - from + 1, i => "{last[..1]}{from + i}")
}

test "following the table's words stakes each planned plant once, at its place, with its tag" (
  seed: u32,
) {
  plot = tangled_plot(seed)
  var staked = List<(Int, Int, Text)>()
  for line in stake_lines(plot) {
    (marks, names) = (read_marks(line.marks()), read_tags(line.tags()))
    expect marks.size == line.count and names.size == line.count
    for i, x in marks { staked.push((x, line.south, names[i])) }
  }

  tag_at = tags(plot)
  planned = plot.plants.filter(plant => plant.today is none)
  expect staked.sorted()
    == planned.map(plant => (Int(plant.spot.x), Int(plant.spot.y), tag_at[plant.spot])).sorted()
}

test "the words of the lines to any plants give just those, at their places, with their tags" (
  seed: u32,
) {
  var rng = random.new(seed), found = List<(Int, Int, Text)>()
  plot = tangled_plot(seed)
  (chosen, tag_at) = (plot.plants.filter(_ => rng.below(3) > 0).reversed(), tags(plot))
  for line in lines_to(plot, chosen) {
    (marks, names) = (read_marks(line.marks()), read_tags(line.tags()))
    expect marks.size == line.count and names.size == line.count
    for i, x in marks { found.push((x, line.south, names[i])) }
  }

  expect found.sorted()
    == chosen.map(plant => (Int(plant.spot.x), Int(plant.spot.y), tag_at[plant.spot])).sorted()
}

test "with fixed tags, a line has a range only where the numbers run on" {
  var plot = Plot(300, 100)
  plot.add_all(:banana, row(at(30, 30), at(210, 30), 3.0))
  plot.fix_tags()
  plot.erase(Area { from: at(120, 30), to: at(120, 30) })
  plot.add_all(:banana, row(at(20, 30), at(10, 30), 1.0))
  expect stake_lines(plot).map(line => line.tags()) == ["B8–B9, B1–B3, B5–B7"]
  expect in_tag_order(plot.plants).map(plant => plant.spot.x) == [30, 60, 90, 150, 180, 210, 10, 20]
}

// Places are on a coarse grid, so that steps often meet.
type Peg = Int where 0 <= it <= 4
data Place { x: Peg, y: Peg }

fn Place.spot(self) -> Spot { at(@x * 30, @y * 30) }

type Step =
  | plant_row(Plantable, Place, Place)
  | fill_plot(Plantable)
  | move(Place, Place)
  | erase(Place, Place)
  | clear(Species)
  | keep(Place)
  | resize(is_small: Bool)
  | fix_again
  | place_old(ShadeSpecies, Place)
  | switch(Place, OldTree?)
  | leave_out(Place)

// The field as the staking team sees it: a tag on each stake, and a count for each species.
data Field { stakes: Map<Spot, Text>, highest: Map<Species, Int> }

// Pulls the stakes whose plants have gone, and tags the new plants from the northwest corner.
fn Field.restake(edit self, plot: Plot) {
  @stakes.retain((spot, _) => plot.plant_at(spot) is not none)
  for plant in plot.plants.sorted_by(plant => plant.spot.y * 10_000 + plant.spot.x) {
    if @stakes.has(plant.spot) { continue }
    @highest.get_or_insert(plant.species, 0) += 1
    @stakes[plant.spot] = "{plant.species.letter}{@highest[plant.species]}"
  }
}

test "fixed tags are those on the stakes in the field, after any edits" (steps: List<Step>) {
  var plot = Plot(120, 120), field = Field { stakes: Map(), highest: Map() }
  plot.add_all(:banana, row(at(120, 30), at(0, 30), 3.0))
  plot.add_all(:cocoa, row(at(60, 120), at(60, 0), 6.0))
  plot.fix_tags()
  field.restake(plot)
  for step in steps {
    match step {
      :plant_row(species, from, to) => plot.add_all(species, row(from.spot(), to.spot(), 3.0))
      :fill_plot(species) => {
        for plant in plot.plants {
          if plant.species == species and not plant.is_kept and plant.today is none {
            _ = field.stakes.swap_remove(plant.spot)
          }
        }

        fill(edit plot, species, 6.0)
      }
      :move(from, to) => if plot.move(from.spot(), to.spot()) {
        field.stakes[to.spot()] = field.stakes.swap_remove(from.spot()) else panic("no stake")
      }
      :erase(from, to) => plot.erase(Area { from: from.spot(), to: to.spot() })
      :clear(species) => plot.erase_species(species)
      :keep(place) => plot.set_kept(place.spot(), true)
      :resize(is_small) => plot.resize(if is_small { 100 } else { 120 }, 120)
      :fix_again => plot.fix_tags()
      :place_old(species, place) => if place_old_tree(edit plot, species, place.spot(), OldTree {
        width: 5.0,
      }) {
        _ = field.stakes.swap_remove(place.spot())
      }
      :switch(place, today) => plot.set_today(place.spot(), today)
      :leave_out(place) => plot.leave_out(plot.plants.filter(plant => plant.spot == place.spot()))
    }

    field.restake(plot)
    expect tags(plot) == field.stakes
  }

  plot.release_tags()
  var afresh = Field { stakes: Map(), highest: Map() }
  afresh.restake(plot)
  expect tags(plot) == afresh.stakes
}
