// The lists that a grower cuts by: the trees that are already standing, those to remove or
// harvest in each year, and those never to remove.
import ./forecast { forecast, gone_in, harvests_are_the_growers }
import ./ground { Spot }
import ./plan { Plan }
import ./plant { Plant }
import ./plot { Plot }
import ./shade { Year }
import ./staking { StakeLine, give_just, lines_lead_to_no_other, lines_to }
import ./tags { Tagged, lists, tag_on, tagged }
import ./thinning { Season }

pub fn kept_trees(plot: Plot, tag_at: Map<Spot, Text>) -> List<Tagged> {
  claim lists(
    result,
    plot.plants.filter(plant => plant.is_kept and plant.species != :cocoa),
    tag_at,
  )

  tagged(plot.plants.filter(plant => plant.is_kept and not plant.is_cocoa()), tag_at)
}

pub fn old_trees(plot: Plot, tag_at: Map<Spot, Text>) -> List<Tagged> {
  claim lists(result, plot.plants.filter(plant => plant.today is not none), tag_at)

  tagged(plot.plants.filter(plant => plant.is_old()), tag_at)
}

// One year's cutting, and how many shade trees it leaves. An old tree has no stake to be found by,
// so the lines give each tree's place as well as its tag. `lines` and `removed` are the proposals.
pub data Visit {
  year: Int,
  lines: List<StakeLine>,
  removed: Int,
  harvest_lines: List<StakeLine>,
  harvested: Int,
  standing: Int,
}

spec fn Visit.is_true_to(self, plot: Plot, seasons: [Season]) -> Bool {
  1 <= @year <= seasons.size
    and give_just(@lines, plot, seasons[@year - 1].removed)
    and @removed == seasons[@year - 1].removed.size
    and give_just(@harvest_lines, plot, seasons[@year - 1].harvested)
    and @harvested == seasons[@year - 1].harvested.size
    and @removed + @harvested > 0
    and @standing == seasons[@year - 1].standing.size
}

pub fn removal_calendar(plot: Plot, seasons: [Season]) -> List<Visit> {
  // Each year that has removals or a harvest has one visit, in order, which lists them all.
  claim every i, season in seasons {
    season.removed.is_empty() and season.harvested.is_empty()
      or any visit in result { visit.year == i + 1 }
  }

  claim every i in 1..result.size { result[i - 1].year < result[i].year }
  claim every visit in result { visit.is_true_to(plot, seasons) }

  var visits = List<Visit>()
  for i, season in seasons {
    if season.removed.is_empty() and season.harvested.is_empty() { continue }
    visits.push(Visit {
      year: i + 1,
      lines: lines_to(plot, season.removed),
      removed: season.removed.size,
      harvest_lines: lines_to(plot, season.harvested),
      harvested: season.harvested.size,
      standing: season.standing.size,
    })
  }

  visits
}

// From the field: whichever plant has a tag or a place among the calendar's proposals was
// proposed for that year, and is never a kept tree, timber, an Other tree or cocoa.
pub proof fn calendar_names_no_wrong_tree(plan: Plan, found: Plant, visit: Visit, line: StakeLine) {
  require plan.plot.plants.has(found)
    and visit.lines.has(line)
    and (line.has_tag(tag_on(plan.plot.plants, found)) or line.has_mark_for(found))
  claim if forecast(plan) returns seasons {
    if removal_calendar(plan.plot, seasons) returns visits and visits.has(visit) {
      seasons[visit.year - 1].removed.has(found)
        and not found.is_kept
        and found.species is :banana | :gliricidia
    }
  }

  if forecast(plan) returns seasons {
    if removal_calendar(plan.plot, seasons) returns visits and visits.has(visit) {
      lines_lead_to_no_other(visit.lines, plan.plot, seasons[visit.year - 1].removed, line, found)
    }
  }
}

// And every tree that's proposed can be found by the tape, under its year.
pub proof fn calendar_misses_no_tree(plan: Plan, tree: Plant, year: Year) {
  claim if forecast(plan) returns seasons and seasons[year - 1].removed.has(tree) {
    if removal_calendar(plan.plot, seasons) returns visits {
      any visit in visits {
        visit.year == year and any line in visit.lines { line.has_mark_for(tree) }
      }
    }
  }

  if forecast(plan) returns seasons and seasons[year - 1].removed.has(tree) {
    // It was removed, so it was on the plot.
    prove gone_in(seasons[..year]).has(tree)
    prove plan.plot.plants.has(tree)
  }
}

// Whichever plant has a tag or a place under "Harvest" was given that year by the grower, and isn't
// marked to keep. So a harvest is under no other year.
pub proof fn calendar_harvests_no_wrong_tree(
  plan: Plan,
  found: Plant,
  visit: Visit,
  line: StakeLine,
) {
  require plan.plot.plants.has(found)
    and visit.harvest_lines.has(line)
    and (line.has_tag(tag_on(plan.plot.plants, found)) or line.has_mark_for(found))
  claim if forecast(plan) returns seasons {
    if removal_calendar(plan.plot, seasons) returns visits and visits.has(visit) {
      found.harvest_year == visit.year
        and not found.is_kept
        and found.species is :terminalia | :mahogany | :other
    }
  }

  if forecast(plan) returns seasons {
    if removal_calendar(plan.plot, seasons) returns visits and visits.has(visit) {
      lines_lead_to_no_other(
        visit.harvest_lines,
        plan.plot,
        seasons[visit.year - 1].harvested,
        line,
        found,
      )
    }
  }
}

// And each harvest can be found under its year. It's there only once, since a year has one visit,
// and a visit's lines give no plant twice.
pub proof fn calendar_misses_no_harvest(plan: Plan, tree: Plant, year: Year) {
  require plan.plot.plants.has(tree) and tree.harvest_year == year
  claim if forecast(plan) returns seasons {
    if removal_calendar(plan.plot, seasons) returns visits {
      any visit in visits {
        visit.year == year and any line in visit.harvest_lines { line.has_mark_for(tree) }
      }
    }
  }

  harvests_are_the_growers(plan, tree, year)
}
