// The figures that the page gives for a year.
import fields
import ./forecast { forecast, gone_in }
import ./plan { Plan }
import ./plant { Plant, count_of }
import ./shade { Percent, Year }
import ./species { Species }
import ./targets { Target, Verdict }
import ./thinning { Season }

pub fn count_with(verdict: Verdict, shades: [Percent], target: Target) -> Int {
  shades.count(shade => target.judge(shade) == verdict)
}

// To the nearest percent.
pub fn average(shades: [Percent]) -> Int? {
  if shades.is_empty() { return none }
  (shades.sum(shade => Int(shade)) + shades.size / 2) / shades.size
}

expect average([10, 11, 11]) == 11 and average([10, 10, 11]) == 10 and average([]) is none

// One species' trees at the end of a year. `felled` counts both the removals and the harvests, in
// that year and those before.
pub data Census { species: Species, old_trees: Int, planted: Int, felled: Int, standing: Int }
pub Census is fields.Fields

pub fn census(at_first: [Plant], seasons: [Season], year: Year, species: Species) -> Census {
  claim result.species == species
  claim result.old_trees
    == at_first.count(tree => tree.species == species and tree.today is not none)
  claim result.planted == at_first.count(tree => tree.species == species and tree.today is none)
  claim result.standing == seasons[year - 1].standing.count(tree => tree.species == species)

  Census {
    species,
    old_trees: at_first.count(tree => tree.species == species and tree.is_old()),
    planted: at_first.count(tree => tree.species == species and not tree.is_old()),
    felled: count_of(seasons[..year].flat_map(season => season.going()), species),
    standing: count_of(seasons[year - 1].standing, species),
  }
}

// The four figures are counted separately, and still always agree.
pub proof fn census_adds_up(plan: Plan, year: Year, species: Species) {
  claim if forecast(plan) returns seasons {
    if census(plan.plot.shade_trees(), seasons, year, species) returns trees {
      trees.standing == trees.old_trees + trees.planted - trees.felled
    }
  }

  if forecast(plan) returns seasons {
    (standing, felled) = (seasons[year - 1].standing, gone_in(seasons[..year]))
    prove is_permutation(standing + felled, plan.plot.shade_trees())
    each_tree_is_old_or_planted(plan.plot.shade_trees(), species)
  }
}

proof fn each_tree_is_old_or_planted(trees: [Plant], species: Species) {
  claim trees.count(tree => tree.species == species)
    == trees.count(tree => tree.species == species and tree.today is not none)
      + trees.count(tree => tree.species == species and tree.today is none)

  if trees.size > 0 {
    each_tree_is_old_or_planted(trees[..trees.size - 1], species)
  }
}
