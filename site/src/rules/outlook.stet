// What the plan has in store for one shade tree, and why.
import ./plan { Plan }
import ./plant { Plant }
import ./shade { Year, last_year }
import ./stand { Stand }
import ./thinning { Season }

pub fn removal_year(seasons: [Season], tree: Plant) -> Year? {
  claim match result {
    some(year) => year <= seasons.size and seasons[year - 1].removed.has(tree)
    none => every season in seasons { not season.removed.has(tree) }
  }

  index = try seasons.find_where(season => season.removed.has(tree))
  index + 1
}

// A tree that's `needed` gives some cocoa too much shade, but can't go yet. One that's
// `needed_later` could go but for that year. A `harmless` one gives none too much.
pub type Status = kept | timber | other | harmless | needed | needed_later(Year) | going | gone

pub fn status_in(year: Year, plan: Plan, season: Season, tree: Plant) -> Status {
  claim (result == :going) == season.removed.has(tree)
  claim (result == :gone) == not (season.standing + season.removed).has(tree)

  // The year that it names is the first in which the tree is needed.
  claim if result is :needed_later(first) {
    first > year and every other in year..=first {
      plan.conditions().is_needed(other, tree, season.standing) == (other == first)
    }
  }

  if season.removed.has(tree) { return :going }
  if not season.standing.has(tree) { return :gone }
  if tree.is_kept { return :kept }
  if tree.species == :other { return :other }
  if tree.species.role == :timber { return :timber }

  stand = Stand(season.standing, plan.conditions())
  if not stand.is_in_the_way(year, tree) { return :harmless }
  for first in year..=last_year {
    if not stand.is_needed(first, first, tree) { continue }
    return if first == year { :needed } else { :needed_later(first) }
  }

  panic("thinning leaves a tree that's in the way only if it's needed")
}

// The trees that would be planted only to be cut in year 1.
pub fn early_cuts(seasons: [Season]) -> List<Plant> {
  claim result == seasons[0].removed.filter(tree => tree.today is none)

  seasons[0].removed.filter(tree => not tree.is_old())
}
