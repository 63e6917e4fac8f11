// The plot through its twenty years, with each year's harvest and proposed removals carried out.
import ./plan { Plan }
import ./plant { Plant }
import ./shade { Canopy, Year, last_year }
import ./stand { Stand }
import ./thinning { Season, protects_cocoa, thin }

// Returns a season for each year, beginning with year 1.
pub fn forecast(plan: Plan) -> List<Season> {
  spec at_first = plan.plot.shade_trees()
  claim result.size == last_year

  // Each year begins with what the year before left, and keeps the rules by its own target.
  claim every i in 0..last_year {
    result[i].keeps_the_rules(left_after(at_first, result[..i]), plan.conditions(), i + 1)
  }

  // A forecast that skipped a year's thinning would keep those rules too, but not this one.
  claim every i in 0..last_year {
    result[i].has_its_reasons(left_after(at_first, result[..i]), plan.conditions(), i + 1)
  }

  // The trees that stand are the old ones and those planted, less those removed or harvested so
  // far.
  claim every i in 0..last_year {
    is_permutation(result[i].standing + gone_in(result[..i + 1]), at_first)
  }

  // No tree outlasts its harvest year.
  claim every i in 0..last_year {
    every tree in result[i].standing { not tree.is_harvested_by(i + 1) }
  }

  // All the removals so far, taken together, leave the cocoa its minimum in this year and later
  // ones.
  claim every i in 0..last_year {
    protects_cocoa(at_first, result[i].standing, plan.conditions(), i + 1)
  }

  var seasons = List<Season>(), stand = Stand(plan.plot.shade_trees(), plan.conditions())
  for year in 1..=last_year {
    invariant seasons.size == year - 1 and stand.trees == left_after(at_first, seasons)
    invariant identical(stand.conditions, plan.conditions())
    invariant is_permutation(stand.trees + gone_in(seasons), at_first)
    invariant protects_cocoa(at_first, stand.trees, plan.conditions(), year)
    invariant every i in 0..seasons.size {
      every tree in seasons[i].standing { not tree.is_harvested_by(i + 1) }
    }

    invariant every i in 0..seasons.size {
      seasons[i].keeps_the_rules(left_after(at_first, seasons[..i]), plan.conditions(), i + 1)
        and seasons[i].has_its_reasons(left_after(at_first, seasons[..i]), plan.conditions(), i + 1)
    }

    invariant every i in 0..seasons.size {
      is_permutation(seasons[i].standing + gone_in(seasons[..i + 1]), at_first)
        and protects_cocoa(at_first, seasons[i].standing, plan.conditions(), i + 1)
    }

    seasons.push(thin(edit stand, year))
  }

  seasons
}

spec fn left_after(at_first: [Plant], seasons: [Season]) -> [Plant] {
  if seasons.is_empty() { at_first } else { seasons[seasons.size - 1].standing }
}

pub spec fn gone_in(seasons: [Season]) -> [Plant] {
  seasons.flat_map(season => season.removed + season.harvested)
}

// From the grower's side: a tree that they marked to keep is still there in every year.
pub proof fn kept_trees_outlast_the_plan(plan: Plan, tree: Plant, year: Year) {
  claim if forecast(plan) returns seasons {
    if plan.plot.plants.has(tree) and tree.is_kept and tree.species != :cocoa {
      seasons[year - 1].standing.has(tree)
    }
  }

  if forecast(plan) returns seasons {
    prove every season in seasons {
      every gone in season.removed { not gone.is_kept }
    }
  }
}

// So are their timber and their forest and fruit trees, up to the year that they chose for a
// harvest, if any. The species are named here, so that this doesn't rest on the table of roles.
pub proof fn timber_stands_until_its_harvest(plan: Plan, tree: Plant, year: Year) {
  require plan.plot.plants.has(tree) and tree.species is :terminalia | :mahogany | :other
  claim if forecast(plan) returns seasons {
    seasons[year - 1].standing.has(tree) == (year < (tree.harvest_year else last_year + 1))
  }

  if forecast(plan) returns seasons {
    prove every season in seasons {
      every gone in season.removed { gone.species.role == :temporary }
    }

    prove every i in 0..year {
      every gone in seasons[i].harvested { gone.harvest_year == i + 1 }
    }

    prove if gone_in(seasons[..year]).has(tree) { tree.is_harvested_by(year) }
    prove is_permutation(
      seasons[year - 1].standing + gone_in(seasons[..year]),
      plan.plot.shade_trees(),
    )
  }
}

// A tree is harvested in the year that the grower gave it, and never in another or without one.
pub proof fn harvests_are_the_growers(plan: Plan, tree: Plant, year: Year) {
  claim if forecast(plan) returns seasons {
    seasons[year - 1].harvested.has(tree)
      == (plan.plot.plants.has(tree) and tree.harvest_year == year)
  }

  if forecast(plan) returns seasons {
    season = seasons[year - 1]
    if season.harvested.has(tree) {
      prove gone_in(seasons[..year]).has(tree)
      prove plan.plot.plants.has(tree)
    } else if plan.plot.plants.has(tree) and tree.harvest_year == year {
      timber_stands_until_its_harvest(plan, tree, year - 1)
    }
  }
}

// And if one of their cocoa trees is short of shade, that year's removals took none from it.
pub proof fn removals_scorch_no_cocoa(plan: Plan, cocoa: Plant, year: Year) {
  claim if forecast(plan) returns seasons {
    if plan.plot.plants.has(cocoa) and cocoa.species == :cocoa {
      (season, canopy) = (seasons[year - 1], Canopy(plan.crowns, year))
      shade = canopy.shade_at(season.standing, cocoa.spot)
      shade >= plan.targets.in_year(year).minimum
        or shade == canopy.shade_at(season.standing + season.removed, cocoa.spot)
    }
  }

  if forecast(plan) returns seasons {
    before = left_after(plan.plot.shade_trees(), seasons[..year - 1])
    prove seasons[year - 1].keeps_the_rules(before, plan.conditions(), year)
    prove if plan.plot.plants.has(cocoa) and cocoa.species == :cocoa {
      plan.conditions().cocoa.has(cocoa.spot)
    }

    // The year's removals are among the trees that it began with, beside those that it harvested.
    (season, canopy) = (seasons[year - 1], Canopy(plan.crowns, year))
    prove canopy.cover_at(season.standing, cocoa.spot)
      <= canopy.cover_at(season.standing + season.removed, cocoa.spot)
      <= canopy.cover_at(before, cocoa.spot)
  }
}

// Nor did any earlier year's. It has all the cover that it would if nothing had gone but the
// harvests.
pub proof fn short_cocoa_has_lost_no_shade(plan: Plan, cocoa: Plant, year: Year) {
  require plan.plot.plants.has(cocoa) and cocoa.species == :cocoa
  claim if forecast(plan) returns seasons {
    (standing, canopy) = (seasons[year - 1].standing, Canopy(plan.crowns, year))
    canopy.shade_at(standing, cocoa.spot) >= plan.targets.in_year(year).minimum
      or canopy.cover_at(standing, cocoa.spot)
        == canopy.cover_at(plan.plot.shade_trees(), cocoa.spot)
  }
}
