// Which trees to remove in one year.
import ./plant { Plant }
import ./shade { Percent, Year, last_year }
import ./stand { Conditions, Stand, fewer_trees_free_none }

// One year of the plan. `removed` has the page's proposals, and `harvested` the trees that the
// grower fells at the start of the year. The lists of shade have an item for each cocoa tree,
// before and after this year's removals.
pub data Season {
  standing: List<Plant>,
  removed: List<Plant>,
  harvested: List<Plant>,
  shade_before: List<Percent>,
  shade: List<Percent>,
}

// Why a tree is felled. Only what goes as a proposal is called removed.
pub type Cause = proposal | harvest

pub fn Season.going_for(self, cause: Cause) -> [Plant] {
  claim if cause == :proposal { result == @removed }
  claim if cause == :harvest { result == @harvested }

  match cause {
    :proposal => @removed
    :harvest => @harvested
  }
}

pub fn Season.going(self) -> List<Plant> { @removed + @harvested }

// The rules for a season that begins with `trees` standing.
pub spec fn Season.keeps_the_rules(
  self,
  trees: [Plant],
  conditions: Conditions,
  year: Year,
) -> Bool {
  spares_kept_trees = every tree in @removed {
    not tree.is_kept and tree.species.role == :temporary
  }

  harvests_on_time = (every tree in @harvested { tree.harvest_year == year })
    and every tree in @standing { tree.harvest_year != year }

  loses_no_tree = is_permutation(@standing + @removed + @harvested, trees)
  canopy = conditions.canopy(year)
  reports_true_shade = @shade_before == conditions.cocoa.map(spot => canopy.shade_at(trees, spot))
    and @shade == conditions.cocoa.map(spot => canopy.shade_at(@standing, spot))

  spares_kept_trees
    and harvests_on_time
    and loses_no_tree
    and protects_cocoa(trees, @standing, conditions, year)
    and reports_true_shade
}

// No tree is cut for nothing, and none is left that's in the way and could go.
pub spec fn Season.has_its_reasons(
  self,
  trees: [Plant],
  conditions: Conditions,
  year: Year,
) -> Bool {
  cuts_for_a_reason = every tree in @removed { conditions.is_in_the_way(year, tree, trees) }
  leaves_for_a_reason = every tree in @standing {
    has_reason_to_stay(tree, @standing, conditions, year)
  }

  cuts_for_a_reason and leaves_for_a_reason
}

// In each year from `first` on, each cocoa tree has its minimum, or else would have been short
// anyway and has lost nothing.
pub spec fn protects_cocoa(
  before: [Plant],
  after: [Plant],
  conditions: Conditions,
  first: Int,
) -> Bool {
  every year: Year {
    canopy = conditions.canopy(year)
    year < first or every spot in conditions.cocoa {
      canopy.shade_at(after, spot) >= conditions.targets.in_year(year).minimum
        or canopy.cover_at(after, spot) == canopy.cover_at(before, spot)
    }
  }
}

// Fells the year's harvest. Then goes through the trees once, worst first, and removes each that's
// in the way and isn't needed. A cut tree can't be put back, so it mustn't be needed in any later
// year either.
pub fn thin(edit stand: Stand, year: Year) -> Season {
  spec trees = old stand.trees
  spec conditions = old stand.conditions
  claim result.keeps_the_rules(trees, conditions, year)
  claim result.has_its_reasons(trees, conditions, year)
  claim stand.trees == result.standing and identical(stand.conditions, conditions)

  harvested = harvest(edit stand, year)
  shade_before = stand.shades(year)
  stand.sort_worst_first(year)

  var removed = List<Plant>(), next: Size = 0
  while next < stand.trees.size {
    invariant is_permutation(stand.trees + removed + harvested, trees)
      and identical(stand.conditions, conditions)

    // Each removal is judged against those before it, so they're safe together too.
    invariant protects_cocoa(trees, stand.trees, conditions, year)

    // Cover only falls, so a tree that's in the way now was so as the year began.
    invariant every spot in conditions.cocoa {
      conditions.canopy(year).cover_at(stand.trees, spot)
        <= conditions.canopy(year).cover_at(trees, spot)
    }

    invariant every gone in removed { conditions.is_in_the_way(year, gone, trees) }

    // One pass is enough, since a tree that's passed over keeps its reason to stay.
    invariant every i in 0..next {
      has_reason_to_stay(stand.trees[i], stand.trees, conditions, year)
    }

    tree = stand.trees[next]
    if is_removable(tree)
        and stand.is_in_the_way(year, tree)
        and not stand.is_needed(year, last_year, tree) {
      spec before = stand.trees
      removed.push(stand.remove(next))
      prove every i in 0..next { has_reason_to_stay(before[i], stand.trees, conditions, year) } by {
        fewer_trees_free_none(conditions, before[i], stand.trees, before)
      }
    } else {
      next += 1
    }
  }

  Season { standing: stand.trees, removed, harvested, shade_before, shade: stand.shades(year) }
}

fn harvest(edit stand: Stand, year: Year) -> List<Plant> {
  spec trees = old stand.trees
  spec conditions = old stand.conditions
  claim is_permutation(stand.trees + result, trees) and identical(stand.conditions, conditions)
  claim every tree in result { tree.harvest_year == year }
  claim every tree in stand.trees { tree.harvest_year != year }

  // The covers have allowed for it all along, so it comes as no surprise to any cocoa.
  claim protects_cocoa(trees, stand.trees, conditions, year)

  var harvested = List<Plant>()
  while stand.trees.find_where(tree => tree.harvest_year == year) is some(index) {
    harvested.push(stand.remove(index))
  }

  harvested
}

fn is_removable(tree: Plant) -> Bool { tree.species.role == :temporary and not tree.is_kept }

spec fn has_reason_to_stay(
  tree: Plant,
  trees: [Plant],
  conditions: Conditions,
  year: Year,
) -> Bool {
  tree.is_kept
    or tree.species.role != :temporary
    or not conditions.is_in_the_way(year, tree, trees)
    or any later in year..=last_year { conditions.is_needed(later, tree, trees) }
}
