// The trees that are standing in one year, and the cover that they give each cocoa tree.
import ./ground { Spot }
import ./plot { Plant }
import ./shade { Canopy, Percent, shade_of, shade_under }
import ./targets { Target }

// What a year's shade depends on, apart from which trees are standing.
pub data Conditions { cocoa: List<Spot>, canopy: Canopy, target: Target }

// Whether `tree`, which is one of `trees`, shades some cocoa that has too much.
pub spec fn Conditions.is_in_the_way(self, tree: Plant, trees: [Plant]) -> Bool {
  any spot in @cocoa {
    @canopy.cast(tree, spot) > 0 and @canopy.shade_at(trees, spot) > @target.maximum
  }
}

// Whether it shades some cocoa that would have too little without it.
pub spec fn Conditions.is_needed(self, tree: Plant, trees: [Plant]) -> Bool {
  any spot in @cocoa {
    cast = @canopy.cast(tree, spot)
    cast > 0 and shade_of(@canopy.cover_at(trees, spot) - cast) < @target.minimum
  }
}

// `covers` has an item for each cocoa tree, and saves adding up every crown for each question.
pub type Stand { pub readonly year: Conditions, pub readonly trees: List<Plant>, covers: List<Int> }
  claim @covers.size == @year.cocoa.size
  claim every i, spot in @year.cocoa { @covers[i] == @year.canopy.cover_at(@trees, spot) }

pub fn Stand.new(trees: [Plant], year: Conditions) -> Stand {
  Stand { year, trees, covers: year.cocoa.map(spot => year.canopy.cover(trees, spot)) }
}

pub fn Stand.shades(self) -> List<Percent> {
  claim result == @year.cocoa.map(spot => @year.canopy.shade_at(@trees, spot))

  @covers.map(shade_under)
}

pub fn Stand.is_in_the_way(self, tree: Plant) -> Bool {
  claim result == @year.is_in_the_way(tree, @trees)

  for i, spot in @year.cocoa {
    cast = @year.canopy.cast(tree, spot)
    if cast > 0 and shade_under(@covers[i]) > @year.target.maximum { return true }
  }

  false
}

pub fn Stand.is_needed(self, tree: Plant) -> Bool {
  claim result == @year.is_needed(tree, @trees)

  for i, spot in @year.cocoa {
    cast = @year.canopy.cast(tree, spot)
    if cast > 0 and shade_under(@covers[i] - cast) < @year.target.minimum { return true }
  }

  false
}

pub fn Stand.remove(edit self, index: Size) -> Plant {
  require index < @trees.size
  claim result == (old @trees)[index] and @trees == (old @trees).without(index)
  claim identical(@year, old @year)

  tree = @trees.remove(index)
  @covers = List.filled_by(@covers.size, i => @covers[i] - @year.canopy.cast(tree, @year.cocoa[i]))
  tree
}

// Puts bananas before gliricidia, which is planted to outlast them. Within a species, the first are
// those that cast the most on the cocoa that's furthest over its maximum.
pub fn Stand.sort_worst_first(edit self) {
  claim is_permutation(@trees, old @trees) and identical(@year, old @year)

  var excesses = List<(Spot, Int)>()
  for i, spot in @year.cocoa {
    excess = shade_under(@covers[i]) - @year.target.maximum
    if excess > 0 { excesses.push((spot, excess)) }
  }

  canopy = @year.canopy
  @trees.sort_by(tree => {
    blame = excesses.sum(((spot, excess)) => excess * canopy.cast(tree, spot))

    // Ties go by place, so that the same layout always gets the same proposals.
    (Int(tree.species), -blame, tree.spot.y, tree.spot.x)
  })
}

// As other trees go, a tree never comes to be in the way, and never stops being needed.
pub proof fn fewer_trees_free_none(year: Conditions, tree: Plant, fewer: [Plant], more: [Plant]) {
  require every spot in year.cocoa {
    year.canopy.cover_at(fewer, spot) <= year.canopy.cover_at(more, spot)
  }

  claim if year.is_in_the_way(tree, fewer) { year.is_in_the_way(tree, more) }
  claim if year.is_needed(tree, more) { year.is_needed(tree, fewer) }
}
