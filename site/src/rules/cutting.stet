// The lists that a grower cuts by: the trees that are already standing, those to remove in each
// year, and those never to remove.
import fields
import ./forecast { forecast, removed_in }
import ./ground { Spot }
import ./plan { Plan }
import ./plot { Plant, Plot }
import ./staking { in_tag_order, tag_on, tags, tags_are_unique }
import ./thinning { Season }

pub data Tagged { tree: Plant, tag: Text }
pub Tagged is fields.Fields

// Whether `list` has just these trees, each once and with its tag.
spec fn lists(list: [Tagged], trees: [Plant], tag_at: Map<Spot, Text>) -> Bool {
  is_permutation(list.map(item => item.tree), trees)
    and every item in list { tag_at.get(item.tree.spot) == item.tag }
}

pub fn tagged(trees: [Plant], tag_at: Map<Spot, Text>) -> List<Tagged> {
  claim lists(result, trees, tag_at)

  in_tag_order(trees).map(tree => Tagged { tree, tag: tag_at[tree.spot] })
}

pub fn kept_trees(plot: Plot, tag_at: Map<Spot, Text>) -> List<Tagged> {
  claim lists(
    result,
    plot.plants.filter(plant => plant.is_kept and plant.species != :cocoa),
    tag_at,
  )

  tagged(plot.plants.filter(plant => plant.is_kept and not plant.is_cocoa()), tag_at)
}

pub fn old_trees(plot: Plot, tag_at: Map<Spot, Text>) -> List<Tagged> {
  claim lists(result, plot.plants.filter(plant => plant.today is not none), tag_at)

  tagged(plot.plants.filter(plant => plant.is_old()), tag_at)
}

pub fn tag_list(list: [Tagged]) -> Text { list.map(item => item.tag).join(", ") }

// One year's cutting, and how many shade trees it leaves.
pub data Visit { year: Int, cuts: List<Tagged>, removed: Int, standing: Int }
pub Visit is fields.Fields

spec fn Visit.is_true_to(self, seasons: [Season], tag_at: Map<Spot, Text>) -> Bool {
  1 <= @year <= seasons.size
    and lists(@cuts, seasons[@year - 1].removed, tag_at)
    and @removed == @cuts.size
    and @removed > 0
    and @standing == seasons[@year - 1].standing.size
}

pub fn removal_calendar(seasons: [Season], tag_at: Map<Spot, Text>) -> List<Visit> {
  // Each year that has removals has one visit, in order, which lists them all.
  claim every i, season in seasons {
    season.removed.is_empty() or any visit in result { visit.year == i + 1 }
  }

  claim every i in 1..result.size { result[i - 1].year < result[i].year }
  claim every visit in result { visit.is_true_to(seasons, tag_at) }

  var visits = List<Visit>()
  for i, season in seasons {
    if season.removed.is_empty() { continue }
    visits.push(Visit {
      year: i + 1,
      cuts: tagged(season.removed, tag_at),
      removed: season.removed.size,
      standing: season.standing.size,
    })
  }

  visits
}

// From the field: whichever plant has a tag that's on the calendar is the tree that was proposed,
// and is never a kept tree, timber or cocoa.
pub proof fn calendar_names_no_wrong_tree(plan: Plan, found: Plant, visit: Visit, cut: Tagged) {
  require plan.plot.plants.has(found)
    and visit.cuts.has(cut)
    and cut.tag == tag_on(plan.plot, found)
  claim if forecast(plan) returns seasons and tags(plan.plot) returns tag_at {
    if removal_calendar(seasons, tag_at) returns visits and visits.has(visit) {
      found == cut.tree and not found.is_kept and found.species is :banana | :gliricidia
    }
  }

  if forecast(plan) returns seasons and tags(plan.plot) returns tag_at {
    if removal_calendar(seasons, tag_at) returns visits and visits.has(visit) {
      // The tree to cut was removed, so it was planted, and no other plant has its tag.
      prove visit.is_true_to(seasons, tag_at)
      prove visit.cuts.map(item => item.tree).has(cut.tree)
      prove seasons[visit.year - 1].removed.has(cut.tree)
      prove removed_in(seasons[..visit.year]).has(cut.tree)
      prove is_permutation(
        seasons[visit.year - 1].standing + removed_in(seasons[..visit.year]),
        plan.plot.shade_trees(),
      )
      prove plan.plot.plants.has(cut.tree)
      tags_are_unique(plan.plot, found, cut.tree)
    }
  }
}
