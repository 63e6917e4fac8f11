// The lists that a grower cuts by: the trees that are already standing, those to remove or
// harvest in each year, and those never to remove.
import ./forecast { forecast, gone_in, harvests_are_the_growers }
import ./ground { Spot }
import ./plan { Plan }
import ./plant { Plant }
import ./plot { Plot }
import ./shade { Year }
import ./staking { StakeLine, give_just, lines_lead_to_no_other, lines_to }
import ./tags { Tagged, lists, tag_on, tagged }
import ./thinning { Cause, Season }

pub fn kept_trees(plot: Plot, tag_at: Map<Spot, Text>) -> List<Tagged> {
  claim lists(
    result,
    plot.plants.filter(plant => plant.is_kept and plant.species != :cocoa),
    tag_at,
  )

  tagged(plot.plants.filter(plant => plant.is_kept and not plant.is_cocoa()), tag_at)
}

pub fn old_trees(plot: Plot, tag_at: Map<Spot, Text>) -> List<Tagged> {
  claim lists(result, plot.plants.filter(plant => plant.today is not none), tag_at)

  tagged(plot.plants.filter(plant => plant.is_old()), tag_at)
}

// The trees that go in one year for one cause. An old tree has no stake to be found by, so the
// lines give each tree's place as well as its tag.
pub data Felling { key cause: Cause, lines: List<StakeLine>, count: Int }

// One year's cutting, and how many shade trees it leaves.
pub data Visit { year: Int, fellings: List<Felling>, standing: Int }

pub fn Visit.has(self, cause: Cause) -> Bool { @fellings.any(felling => felling.cause == cause) }

// Whether there's one felling for each cause that takes any trees, and it gives just those.
spec fn give_all_that_go(fellings: [Felling], plot: Plot, season: Season) -> Bool {
  misses_no_cause = every cause: Cause {
    season.going_for(cause).is_empty() or any felling in fellings { felling.cause == cause }
  }

  are_true = every felling in fellings {
    trees = season.going_for(felling.cause)
    give_just(felling.lines, plot, trees) and felling.count == trees.size and felling.count > 0
  }

  fellings.all_distinct(felling => felling.cause) and misses_no_cause and are_true
}

fn fellings_in(plot: Plot, season: Season) -> List<Felling> {
  claim give_all_that_go(result, plot, season)

  var fellings = List<Felling>()
  for cause in Cause.all {
    trees = season.going_for(cause)
    if trees.is_empty() { continue }
    fellings.push(Felling { cause, lines: lines_to(plot, trees), count: trees.size })
  }

  fellings
}

spec fn Visit.is_true_to(self, plot: Plot, seasons: [Season]) -> Bool {
  1 <= @year <= seasons.size
    and give_all_that_go(@fellings, plot, seasons[@year - 1])
    and not @fellings.is_empty()
    and @standing == seasons[@year - 1].standing.size
}

// Whether the line is among those that the visit gives for that cause.
spec fn Visit.has_line(self, cause: Cause, line: StakeLine) -> Bool {
  any felling in @fellings { felling.cause == cause and felling.lines.has(line) }
}

spec fn Visit.has_mark_for(self, cause: Cause, tree: Plant) -> Bool {
  any felling in @fellings {
    felling.cause == cause and any line in felling.lines { line.has_mark_for(tree) }
  }
}

pub fn removal_calendar(plot: Plot, seasons: [Season]) -> List<Visit> {
  // Each year that has removals or a harvest has one visit, in order, which lists them all.
  claim every i, season in seasons {
    season.removed.is_empty() and season.harvested.is_empty()
      or any visit in result { visit.year == i + 1 }
  }

  claim every i in 1..result.size { result[i - 1].year < result[i].year }
  claim every visit in result { visit.is_true_to(plot, seasons) }

  var visits = List<Visit>()
  for i, season in seasons {
    fellings = fellings_in(plot, season)
    if fellings.is_empty() { continue }
    visits.push(Visit { year: i + 1, fellings, standing: season.standing.size })
  }

  visits
}

proof fn visit_leads_to_no_other(
  visit: Visit,
  plot: Plot,
  season: Season,
  cause: Cause,
  line: StakeLine,
  found: Plant,
) {
  require give_all_that_go(visit.fellings, plot, season) and visit.has_line(cause, line)
  require plot.plants.has(found)
  claim if line.has_tag(tag_on(plot.plants, found)) or line.has_mark_for(found) {
    season.going_for(cause).has(found)
  }

  if visit.fellings.first_where(it => it.cause == cause and it.lines.has(line)) is some(felling) {
    lines_lead_to_no_other(felling.lines, plot, season.going_for(cause), line, found)
  }
}

proof fn visit_misses_none(visit: Visit, plot: Plot, season: Season, cause: Cause, tree: Plant) {
  require give_all_that_go(visit.fellings, plot, season)
  require plot.plants.has(tree) and season.going_for(cause).has(tree)
  claim visit.has_mark_for(cause, tree)
}

// From the field: whichever plant has a tag or a place among the calendar's proposals was
// proposed for that year, and is never a kept tree, timber, an Other tree or cocoa.
pub proof fn calendar_names_no_wrong_tree(plan: Plan, found: Plant, visit: Visit, line: StakeLine) {
  require plan.plot.plants.has(found)
    and visit.has_line(:proposal, line)
    and (line.has_tag(tag_on(plan.plot.plants, found)) or line.has_mark_for(found))
  claim if forecast(plan) returns seasons {
    if removal_calendar(plan.plot, seasons) returns visits and visits.has(visit) {
      seasons[visit.year - 1].removed.has(found)
        and not found.is_kept
        and found.species is :banana | :gliricidia
    }
  }

  if forecast(plan) returns seasons {
    if removal_calendar(plan.plot, seasons) returns visits and visits.has(visit) {
      visit_leads_to_no_other(visit, plan.plot, seasons[visit.year - 1], :proposal, line, found)
    }
  }
}

// And every tree that's proposed can be found by the tape, under its year.
pub proof fn calendar_misses_no_tree(plan: Plan, tree: Plant, year: Year) {
  claim if forecast(plan) returns seasons and seasons[year - 1].removed.has(tree) {
    if removal_calendar(plan.plot, seasons) returns visits {
      any visit in visits { visit.year == year and visit.has_mark_for(:proposal, tree) }
    }
  }

  if forecast(plan) returns seasons and seasons[year - 1].removed.has(tree) {
    // It was removed, so it was on the plot.
    prove gone_in(seasons[..year]).has(tree)
    prove plan.plot.plants.has(tree)
    if removal_calendar(plan.plot, seasons) returns visits {
      if visits.first_where(it => it.year == year) is some(visit) {
        visit_misses_none(visit, plan.plot, seasons[year - 1], :proposal, tree)
      }
    }
  }
}

// Whichever plant has a tag or a place under "Harvest" was given that year by the grower, and isn't
// marked to keep. So a harvest is under no other year.
pub proof fn calendar_harvests_no_wrong_tree(
  plan: Plan,
  found: Plant,
  visit: Visit,
  line: StakeLine,
) {
  require plan.plot.plants.has(found)
    and visit.has_line(:harvest, line)
    and (line.has_tag(tag_on(plan.plot.plants, found)) or line.has_mark_for(found))
  claim if forecast(plan) returns seasons {
    if removal_calendar(plan.plot, seasons) returns visits and visits.has(visit) {
      found.harvest_year == visit.year
        and not found.is_kept
        and found.species is :terminalia | :mahogany | :other
    }
  }

  if forecast(plan) returns seasons {
    if removal_calendar(plan.plot, seasons) returns visits and visits.has(visit) {
      visit_leads_to_no_other(visit, plan.plot, seasons[visit.year - 1], :harvest, line, found)
    }
  }
}

// And each harvest can be found under its year. It's there only once, since a year has one visit,
// and a visit's lines give no plant twice.
pub proof fn calendar_misses_no_harvest(plan: Plan, tree: Plant, year: Year) {
  require plan.plot.plants.has(tree) and tree.harvest_year == year
  claim if forecast(plan) returns seasons {
    if removal_calendar(plan.plot, seasons) returns visits {
      any visit in visits { visit.year == year and visit.has_mark_for(:harvest, tree) }
    }
  }

  harvests_are_the_growers(plan, tree, year)
  if forecast(plan) returns seasons {
    if removal_calendar(plan.plot, seasons) returns visits {
      if visits.first_where(it => it.year == year) is some(visit) {
        visit_misses_none(visit, plan.plot, seasons[year - 1], :harvest, tree)
      }
    }
  }
}
