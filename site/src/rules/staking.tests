import random
import ../helpers { at }
import ./ground { Meters }
import ./layout { row }

test "lines and tags follow the walk, whatever order things were planted in" {
  var plot = Plot(300, 100)
  plot.add_all(:banana, [at(30, 60)])
  plot.add_all(:mahogany, [at(60, 30)])
  plot.add_all(:banana, [150, 30, 90, 205, 120].map(x => at(x, 30)))
  expect stake_lines(plot).map(line => "{line.south} {line.count} {line.tags()}: {line.marks()}")
    == ["30 5 B1–B5: 3 m; 9 m to 15 m, every 3 m; 20.5 m", "30 1 M1: 6 m", "60 1 B6: 3 m"]
}

test "each species has its own letter, and is numbered from 1" {
  var plot = Plot(100, 100)
  for i, species in Species.all { plot.add_all(species, [at(i * 10, 50), at(i * 10, 20)]) }
  expect plot.plants.map(plant => tags(plot)[plant.spot]).join(" ")
    == "C2 C1 B2 B1 G2 G1 T2 T1 M2 M1"
}

// Rows at odd spacings on a few lines, so that they interleave and break each other's runs.
fn tangled_plot(seed: u32) -> Plot {
  var rng = random.new(seed), plot = Plot(400, 100)
  for _ in 0..12 {
    south = rng.below(4) * 13
    (from, to) = (at(rng.below(401), south), at(rng.below(401), south))
    plot.add_all(Species.all[rng.below(3)], row(from, to, Meters.units(10 + rng.below(50))))
  }

  plot
}

// Reads "3 m; 9 m to 15 m, every 3 m" as someone with a tape would.
fn read_marks(text: Str) -> List<Int> {
  var marks = List<Int>()
  for part in text.split_text("; ") {
    figures = part.words().list().filter_map(word => Meters.read(word)).map(length => length.units)
    if figures is [from, to, step] {
      for mark in from..=to by step { marks.push(mark) }
    } else {
      marks.extend(figures)
    }
  }

  marks
}

// Reads "B70, B9–B11" as B70, B9, B10 and B11.
fn read_tags(text: Str) -> List<Text> {
  text.split_text(", ").list().flat_map(part => read_range(part))
}

fn read_range(text: Str) -> List<Text> {
  (first, some(last)) = text.cut_text("–") else return [text]
  (from, to) =
    (first[1..].to_int() else panic("no number"), last[1..].to_int() else panic("no number"))
  List.filled_by(to - from + 1, i => "{last[..1]}{from + i}")
}

test "following the table's words stakes each plant once, at its place, with its tag" (seed: u32) {
  plot = tangled_plot(seed)
  var staked = List<(Int, Int, Text)>()
  for line in stake_lines(plot) {
    (marks, names) = (read_marks(line.marks()), read_tags(line.tags()))
    expect marks.size == line.count and names.size == line.count
    for i, x in marks { staked.push((x, line.south, names[i])) }
  }

  tag_at = tags(plot)
  expect staked.sorted()
    == plot.plants.map(plant => (Int(plant.spot.x), Int(plant.spot.y), tag_at[plant.spot])).sorted()
}
