// Which trees to remove in one year.
import ./plot { Plant }
import ./shade { Percent }
import ./stand { Conditions, Stand, fewer_trees_free_none }

// One year of the plan. The lists of shade have an item for each cocoa tree, before and after this
// year's removals.
pub data Season {
  standing: List<Plant>,
  removed: List<Plant>,
  shade_before: List<Percent>,
  shade: List<Percent>,
}

// The rules for a season that begins with `trees` standing.
pub spec fn Season.keeps_the_rules(self, trees: [Plant], year: Conditions) -> Bool {
  spares_kept_trees = every tree in @removed {
    not tree.is_kept and tree.species.role == :temporary
  }

  loses_no_tree = is_permutation(@standing + @removed, trees)
  reports_true_shade = @shade_before == year.cocoa.map(spot => year.canopy.shade_at(trees, spot))
    and @shade == year.cocoa.map(spot => year.canopy.shade_at(@standing, spot))

  spares_kept_trees
    and loses_no_tree
    and protects_cocoa(trees, @standing, year)
    and reports_true_shade
}

// No tree is cut for nothing, and none is left that's in the way and could go.
pub spec fn Season.has_its_reasons(self, trees: [Plant], year: Conditions) -> Bool {
  cuts_for_a_reason = every tree in @removed { year.is_in_the_way(tree, trees) }
  leaves_for_a_reason = every tree in @standing { has_reason_to_stay(tree, @standing, year) }
  cuts_for_a_reason and leaves_for_a_reason
}

// Each cocoa tree ends with its minimum, or else was short already and has lost nothing.
spec fn protects_cocoa(before: [Plant], after: [Plant], year: Conditions) -> Bool {
  every spot in year.cocoa {
    year.canopy.shade_at(after, spot) >= year.target.minimum
      or year.canopy.cover_at(after, spot) == year.canopy.cover_at(before, spot)
  }
}

// Goes through the trees once, worst first, and removes each that's in the way and isn't needed.
pub fn thin(trees: [Plant], year: Conditions) -> Season {
  claim result.keeps_the_rules(trees, year)
  claim result.has_its_reasons(trees, year)

  var stand = Stand(trees, year)
  shade_before = stand.shades()
  stand.sort_worst_first()

  var removed = List<Plant>(), next: Size = 0
  while next < stand.trees.size {
    invariant is_permutation(stand.trees + removed, trees)

    // Each removal is judged against those before it, so they're safe together too.
    invariant protects_cocoa(trees, stand.trees, year)

    // One pass is enough, since a tree that's passed over keeps its reason to stay.
    invariant every i in 0..next { has_reason_to_stay(stand.trees[i], stand.trees, year) }

    tree = stand.trees[next]
    if is_removable(tree) and stand.is_in_the_way(tree) and not stand.is_needed(tree) {
      spec before = stand.trees
      removed.push(stand.remove(next))
      prove every i in 0..next { has_reason_to_stay(before[i], stand.trees, year) } by {
        fewer_trees_free_none(year, before[i], stand.trees, before)
      }
    } else {
      next += 1
    }
  }

  Season { standing: stand.trees, removed, shade_before, shade: stand.shades() }
}

fn is_removable(tree: Plant) -> Bool { tree.species.role == :temporary and not tree.is_kept }

spec fn has_reason_to_stay(tree: Plant, trees: [Plant], year: Conditions) -> Bool {
  tree.is_kept
    or tree.species.role != :temporary
    or not year.is_in_the_way(tree, trees)
    or year.is_needed(tree, trees)
}
