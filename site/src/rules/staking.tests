import random
import ../testing/plans { at }
import ./ground { Area, Meters }
import ./layout { row }
import ./plant { OldTree }
import ./tags { in_tag_order }

test "lines and tags follow the walk, whatever order things were planted in" {
  var plot = Plot(300, 100)
  plot.add_all(:banana, [at(30, 60)])
  plot.add_all(:mahogany, [at(60, 30)])
  plot.add_all(:banana, [150, 30, 90, 205, 120].map(x => at(x, 30)))
  expect stake_lines(plot).map(line => "{line.south} {line.count} {line.tags()}: {line.marks()}")
    == ["30 5 B1–B5: 3 m; 9 m to 15 m, every 3 m; 20.5 m", "30 1 M1: 6 m", "60 1 B6: 3 m"]
}

// Rows at odd spacings on a few lines, so that they interleave and break each other's runs. Half
// of these plots have their tags fixed along the way, and in half some of the trees are old.
fn tangled_plot(seed: u32) -> Plot {
  var rng = random.new(seed), plot = Plot(400, 100)
  fixed_at = rng.below(24)
  for turn in 0..12 {
    if turn == fixed_at { plot.fix_tags() }
    south = rng.below(4) * 13
    (from, to) = (at(rng.below(401), south), at(rng.below(401), south))
    plot.add_all(Species.all[rng.below(3)], row(from, to, Meters.units(10 + rng.below(50))))
  }

  if rng.below(2) == 0 { return plot }
  for tree in plot.shade_trees() {
    if rng.below(4) == 0 { plot.set_today(tree.spot, OldTree { width: 5.0 }) }
  }

  plot
}

// Reads "3 m; 9 m to 15 m, every 3 m" as someone with a tape would.
fn read_marks(text: Str) -> List<Int> {
  var marks = List<Int>()
  for part in text.split_text("; ") {
    figures = part.words().list().filter_map(word => Meters.read(word)).map(length => length.units)
    if figures is [from, to, step] {
      for mark in from..=to by step { marks.push(mark) }
    } else {
      marks.extend(figures)
    }
  }

  marks
}

// Reads "B70, B9–B11" as B70, B9, B10 and B11.
fn read_tags(text: Str) -> List<Text> {
  text.split_text(", ").list().flat_map(part => read_range(part))
}

fn read_range(text: Str) -> List<Text> {
  (first, some(last)) = text.cut_text("–") else return [text]
  (from, to) =
    (first[1..].to_int() else panic("no number"), last[1..].to_int() else panic("no number"))
  List.filled_by(to - from + 1, i => "{last[..1]}{from + i}")
}

test "following the table's words stakes each planned plant once, at its place, with its tag" (
  seed: u32,
) {
  plot = tangled_plot(seed)
  var staked = List<(Int, Int, Text)>()
  for line in stake_lines(plot) {
    (marks, names) = (read_marks(line.marks()), read_tags(line.tags()))
    expect marks.size == line.count and names.size == line.count
    for i, x in marks { staked.push((x, line.south, names[i])) }
  }

  tag_at = plot.tags()
  planned = plot.plants.filter(plant => plant.today is none)
  expect staked.sorted()
    == planned.map(plant => (Int(plant.spot.x), Int(plant.spot.y), tag_at[plant.spot])).sorted()
}

test "the words of the lines to any plants give just those, at their places, with their tags" (
  seed: u32,
) {
  var rng = random.new(seed), found = List<(Int, Int, Text)>()
  plot = tangled_plot(seed)
  (chosen, tag_at) = (plot.plants.filter(_ => rng.below(3) > 0).reversed(), plot.tags())
  for line in lines_to(plot, chosen) {
    (marks, names) = (read_marks(line.marks()), read_tags(line.tags()))
    expect marks.size == line.count and names.size == line.count
    for i, x in marks { found.push((x, line.south, names[i])) }
  }

  expect found.sorted()
    == chosen.map(plant => (Int(plant.spot.x), Int(plant.spot.y), tag_at[plant.spot])).sorted()
}

test "with fixed tags, a line has a range only where the numbers run on" {
  var plot = Plot(300, 100)
  plot.add_all(:banana, row(at(30, 30), at(210, 30), 3.0))
  plot.fix_tags()
  plot.erase(Area { from: at(120, 30), to: at(120, 30) })
  plot.add_all(:banana, row(at(20, 30), at(10, 30), 1.0))
  expect stake_lines(plot).map(line => line.tags()) == ["B8–B9, B1–B3, B5–B7"]
  expect in_tag_order(plot.plants).map(plant => plant.spot.x) == [30, 60, 90, 150, 180, 210, 10, 20]
}
