// What the plan has in store for one shade tree, and why.
import ./forecast { forecast, harvests_are_the_growers, timber_stands_until_its_harvest }
import ./plan { Plan }
import ./plant { HarvestYear, Plant }
import ./shade { Year, last_year }
import ./stand { Stand }
import ./thinning { Season }

pub fn removal_year(seasons: [Season], tree: Plant) -> Year? {
  claim match result {
    some(year) => year <= seasons.size and seasons[year - 1].removed.has(tree)
    none => every season in seasons { not season.removed.has(tree) }
  }

  index = try seasons.find_where(season => season.removed.has(tree))
  index + 1
}

// A tree that's `needed` gives some cocoa too much shade, but can't go yet. One that's
// `needed_later` could go but for that year. A `harmless` one gives none too much. A tree that has
// a harvest year is always in one of the last three cases, which give that year.
pub type Status =
  | kept
  | timber
  | other
  | harmless
  | needed
  | needed_later(Year)
  | going
  | gone
  | awaiting_harvest(HarvestYear)
  | going_to_harvest(HarvestYear)
  | gone_to_harvest(HarvestYear)

// A harvest is at the start of its year, but a proposal is judged by that year's crown.
pub fn Status.has_crown(self) -> Bool {
  self is not :gone | :going_to_harvest(_) | :gone_to_harvest(_)
}

pub fn status_in(year: Year, plan: Plan, season: Season, tree: Plant) -> Status {
  claim (result == :going) == season.removed.has(tree)
  claim result.has_crown() == (season.standing + season.removed).has(tree)
  claim if tree.harvest_year is none { (result == :gone) == not result.has_crown() }
  claim if tree.harvest_year is some(harvest) and not season.removed.has(tree) {
    result
      == if season.standing.has(tree) {
        Status.awaiting_harvest(harvest)
      } else if season.harvested.has(tree) {
        Status.going_to_harvest(harvest)
      } else {
        Status.gone_to_harvest(harvest)
      }
  }

  // The year that it names is the first in which the tree is needed.
  claim if result is :needed_later(first) {
    first > year and every other in year..=first {
      plan.conditions().is_needed(other, tree, season.standing) == (other == first)
    }
  }

  if season.removed.has(tree) { return :going }
  if not season.standing.has(tree) {
    harvest = tree.harvest_year else return :gone
    if season.harvested.has(tree) { return :going_to_harvest(harvest) }
    return :gone_to_harvest(harvest)
  }

  if tree.harvest_year is some(harvest) { return :awaiting_harvest(harvest) }
  if tree.is_kept { return :kept }
  if tree.species == :other { return :other }
  if tree.species.role == :timber { return :timber }

  stand = Stand(season.standing, plan.conditions())
  if not stand.is_in_the_way(year, tree) { return :harmless }
  for first in year..=last_year {
    if not stand.is_needed(first, first, tree) { continue }
    return if first == year { :needed } else { :needed_later(first) }
  }

  panic("thinning leaves a tree that's in the way only if it's needed")
}

// What's said of a tree that has a harvest year agrees with the year that the grower gave it.
pub proof fn status_follows_the_harvest(plan: Plan, tree: Plant, harvest: HarvestYear, year: Year) {
  require plan.plot.plants.has(tree) and tree.harvest_year == harvest
  claim if forecast(plan) returns seasons {
    if status_in(year, plan, seasons[year - 1], tree) returns status {
      (status == :awaiting_harvest(harvest)) == (year < harvest)
        and (status == :going_to_harvest(harvest)) == (year == harvest)
        and (status == :gone_to_harvest(harvest)) == (year > harvest)
    }
  }

  timber_stands_until_its_harvest(plan, tree, year)
  harvests_are_the_growers(plan, tree, year)
}

// The trees that would be planted only to be cut in year 1.
pub fn early_cuts(seasons: [Season]) -> List<Plant> {
  claim result == seasons[0].removed.filter(tree => tree.today is none)

  seasons[0].removed.filter(tree => not tree.is_old())
}
