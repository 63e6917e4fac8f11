// The trees that are standing, and the cover that they'd give each cocoa tree in each year.
import ./ground { Spot }
import ./plant { Plant }
import ./shade { Canopy, Crowns, Percent, Year, last_year, no_crown_shrinks, shade_of, shade_under }
import ./targets { Targets }

// What the shade depends on, apart from which trees are standing. There's a canopy for each year.
pub type Conditions {
  pub readonly cocoa: List<Spot>,
  pub readonly canopies: List<Canopy>,
  pub readonly targets: Targets,
} where canopies.size == last_year
  claim every i, canopy in @canopies { canopy.year == i + 1 }
  // No crown shrinks, so a tree never shades a spot that it doesn't reach in the last year.
  claim every canopy in @canopies { canopy.is_within(@canopies[last_year - 1]) }

pub fn Conditions.new(cocoa: [Spot], crowns: Crowns, targets: Targets) -> Conditions {
  claim result.cocoa == cocoa and result.targets == targets
  claim every year: Year { result.canopy(year) == Canopy(crowns, year) }

  prove every year: Year { Canopy(crowns, year).is_within(Canopy(crowns, last_year)) } by {
    no_crown_shrinks(crowns, year)
  }

  Conditions { cocoa, canopies: List.filled_by(last_year, i => Canopy(crowns, i + 1)), targets }
}

pub fn Conditions.canopy(self, year: Year) -> read Canopy { @canopies[year - 1] }

// Most trees are far from most cocoa, and this saves asking about them year by year.
fn Conditions.ever_reaches(self, tree: Plant, spot: Spot) -> Bool {
  claim result or every year: Year { @canopy(year).cast(tree, spot) == 0 }

  @canopy(last_year).reaches(tree, spot)
}

fn Conditions.cover_by_year(self, trees: [Plant], spot: Spot) -> List<Int> {
  claim result.size == last_year
  claim every year: Year { result[year - 1] == @canopy(year).cover_at(trees, spot) }

  near = trees.filter(tree => @ever_reaches(tree, spot))
  @canopies.map(canopy => canopy.cover(near, spot))
}

// Whether `tree`, which is one of `trees`, shades some cocoa that has too much in that year.
pub spec fn Conditions.is_in_the_way(self, year: Year, tree: Plant, trees: [Plant]) -> Bool {
  any spot in @cocoa {
    @canopy(year).cast(tree, spot) > 0
      and @canopy(year).shade_at(trees, spot) > @targets.in_year(year).maximum
  }
}

// Whether it shades some cocoa that would have too little without it in that year.
pub spec fn Conditions.is_needed(self, year: Year, tree: Plant, trees: [Plant]) -> Bool {
  any spot in @cocoa { @is_needed_at(spot, year, tree, trees) }
}

spec fn Conditions.is_needed_at(self, spot: Spot, year: Year, tree: Plant, trees: [Plant]) -> Bool {
  cast = @canopy(year).cast(tree, spot)
  cast > 0 and shade_of(@canopy(year).cover_at(trees, spot) - cast) < @targets.in_year(year).minimum
}

// `covers` has a row for each cocoa tree, with its cover in each year if no more trees go than are
// harvested. That saves adding up every crown for each question.
pub type Stand {
  pub readonly conditions: Conditions,
  pub readonly trees: List<Plant>,
  covers: List<List<Int>>,
}
  claim @covers.size == @conditions.cocoa.size
  claim every i, spot in @conditions.cocoa {
    @covers[i].size == last_year and every year: Year {
      @covers[i][year - 1] == @conditions.canopy(year).cover_at(@trees, spot)
    }
  }

pub fn Stand.new(trees: [Plant], conditions: Conditions) -> Stand {
  covers = conditions.cocoa.map(spot => conditions.cover_by_year(trees, spot))
  Stand { conditions, trees, covers }
}

pub fn Stand.shades(self, year: Year) -> List<Percent> {
  claim result == @conditions.cocoa.map(spot => @conditions.canopy(year).shade_at(@trees, spot))

  @covers.map(by_year => shade_under(by_year[year - 1]))
}

pub fn Stand.is_in_the_way(self, year: Year, tree: Plant) -> Bool {
  claim result == @conditions.is_in_the_way(year, tree, @trees)

  canopy = @conditions.canopy(year)
  maximum = @conditions.targets.in_year(year).maximum
  for i, spot in @conditions.cocoa {
    if canopy.cast(tree, spot) > 0 and shade_under(@covers[i][year - 1]) > maximum { return true }
  }

  false
}

// Whether the tree is needed in any year from `first` to `last`.
pub fn Stand.is_needed(self, first: Year, last: Year, tree: Plant) -> Bool {
  claim result == any year in first..=last { @conditions.is_needed(year, tree, @trees) }

  for i, spot in @conditions.cocoa {
    if not @conditions.ever_reaches(tree, spot) { continue }
    for year in first..=last {
      invariant every done in first..year { not @conditions.is_needed_at(spot, done, tree, @trees) }

      cast = @conditions.canopy(year).cast(tree, spot)
      minimum = @conditions.targets.in_year(year).minimum
      if cast > 0 and shade_under(@covers[i][year - 1] - cast) < minimum { return true }
    }
  }

  false
}

pub fn Stand.remove(edit self, index: Size) -> Plant {
  require index < @trees.size
  claim result == (old @trees)[index] and @trees == (old @trees).without(index)
  claim identical(@conditions, old @conditions)

  tree = @trees.remove(index)
  for i, spot in @conditions.cocoa {
    if not @conditions.ever_reaches(tree, spot) { continue }
    @covers[i] = List.filled_by(
      last_year,
      past => @covers[i][past] - @conditions.canopies[past].cast(tree, spot),
    )
  }

  tree
}

// Puts bananas before gliricidia, which is planted to outlast them. Within a species, the first are
// those that cast the most on the cocoa that's furthest over its maximum. In year 1 all
// planned trees come before any old one, since not planting is cheaper than cutting.
pub fn Stand.sort_worst_first(edit self, year: Year) {
  claim is_permutation(@trees, old @trees) and identical(@conditions, old @conditions)

  var excesses = List<(Spot, Int)>()
  for i, spot in @conditions.cocoa {
    excess = shade_under(@covers[i][year - 1]) - @conditions.targets.in_year(year).maximum
    if excess > 0 { excesses.push((spot, excess)) }
  }

  excesses.sort_by(((spot, _)) => spot.y)
  canopy = @conditions.canopy(year)
  @trees.sort_by(tree => {
    // A shadow ends within three quarters of its crown's width, so only the nearest rows count.
    reach = Int(canopy.width_of(tree)) * 3 / 4
    north = excesses.partition_point(((spot, _)) => spot.y < tree.spot.y - reach)
    south = excesses.partition_point(((spot, _)) => spot.y <= tree.spot.y + reach)
    blame = excesses[north..south].sum(((spot, excess)) => excess * canopy.cast(tree, spot))

    // Ties go by place, so that the same layout always gets the same proposals.
    (year == 1 and tree.is_old(), Int(tree.species), -blame, tree.spot.y, tree.spot.x)
  })
}

// As other trees go, a tree never comes to be in the way, and never stops being needed.
pub proof fn fewer_trees_free_none(
  conditions: Conditions,
  tree: Plant,
  fewer: [Plant],
  more: [Plant],
) {
  require every year: Year {
    every spot in conditions.cocoa {
      conditions.canopy(year).cover_at(fewer, spot) <= conditions.canopy(year).cover_at(more, spot)
    }
  }

  claim every year: Year {
    if conditions.is_in_the_way(year, tree, fewer) { conditions.is_in_the_way(year, tree, more) }
  }

  claim every year: Year {
    if conditions.is_needed(year, tree, more) { conditions.is_needed(year, tree, fewer) }
  }
}
