// How crowns grow, and how much shade they give the cocoa under them.
//
// Percentages of shade don't add up, since two crowns that each block half the light block three
// quarters together. So a crown's effect is counted as cover, which does add up. Cover is optical
// depth in thousandths: the light that gets through is e^(-cover / 1000).
import ./ground { Meters, Spot }
import ./plant { OldTree, Plant }
import ./species { Species }

pub const last_year = 20

// All that's planned is planted at the start of year 1.
pub type Year = Int where 1 <= it <= last_year
pub type Percent = Int where 0 <= it <= 100

pub type CrownWidth = Meters where 1.0 <= it <= 40.0
pub type GrowingYears = Int where 1 <= it <= 60
pub type Density = Int where 1 <= it <= 99

// A crown widens evenly, to `width` after `years`. `density` is the shade beside its trunk.
pub data Crown { width: CrownWidth, years: GrowingYears, density: Density }

// These are starting points, for the grower to correct.
table usual_crown(species: Species) -> Crown {
  :cocoa      => Crown { width: 3.0, years: 5, density: 80 }
  :banana     => Crown { width: 4.5, years: 1, density: 35 }
  :gliricidia => Crown { width: 7.0, years: 3, density: 30 }
  :terminalia => Crown { width: 16.0, years: 8, density: 25 }
  :mahogany   => Crown { width: 15.0, years: 12, density: 25 }
  :other      => Crown { width: 10.0, years: 1, density: 50 }
}

// The crown of each species. Only those that the grower has edited are stored.
pub data Crowns { edited: Map<Species, Crown> = Map() }

pub fn Crowns.get(self, species: Species) -> Crown {
  @edited.get(species) else usual_crown(species)
}

// What an old tree starts as, until the grower has measured it.
pub fn Crowns.old_tree(self, species: Species) -> OldTree { OldTree { width: @get(species).width } }

// A crown in one year, with its width in decimeters and the cover beside its trunk. An old tree has
// widened by `gain` since year 1, as far as `full_width` allows.
data Spread { width: u16, cover: u16, gain: u16, full_width: u16 }

fn Crown.spread(self, year: Year) -> Spread {
  Spread {
    width: u16(@width.units * min(year, @years) / @years),
    cover: cover_by_percent[@density],
    gain: u16(@width.units * (year - 1) / @years),
    full_width: u16(@width.units),
  }
}

// Every species' crown in one year.
pub type Canopy { pub readonly year: Year, spreads: List<Spread> }
  where spreads.size == Species.all.size

pub fn Canopy.new(crowns: Crowns, year: Year) -> Canopy {
  Canopy { year, spreads: Species.all.map(species => crowns.get(species).spread(year)) }
}

// The width of a tree that's planted in year 1.
pub fn Canopy.width(self, species: Species) -> Int { @spreads[Int(species)].width }

pub fn Canopy.width_of(self, tree: Plant) -> u16 {
  spread = @spreads[Int(tree.species)]
  today = tree.today else return spread.width
  width = today.width.units
  if tree.species == :other or width >= spread.full_width { return u16(width) }
  u16(min(width + spread.gain, spread.full_width))
}

// An old tree's growth, in the grower's own figures.
pub proof fn old_trees_grow_from_today(crowns: Crowns, tree: Plant, today: OldTree, year: Year) {
  require tree.today == today

  spec (start, crown) = (today.width.units, crowns.get(tree.species))
  spec width = Canopy(crowns, year).width_of(tree)
  claim width
    == if tree.species == :other or start > crown.width.units {
      start
    } else {
      min(crown.width.units, (start * crown.years + (year - 1) * crown.width.units) / crown.years)
    }

  // Whatever is typed under Crowns, it's as wide in year 1 as it was measured, and never narrower.
  claim width >= start and (year > 1 or width == start)

  prove Canopy(crowns, year).spreads[Int(tree.species)] == crown.spread(year)
}

fn Canopy.cover_beside(self, tree: Plant) -> u16 {
  if tree.species == :other and tree.today is some(today) { return cover_by_percent[today.density] }
  @spreads[Int(tree.species)].cover
}

// The cover that one tree gives a spot. The sun moves the shadow about during the day, so cover is
// full at the trunk, half at the crown's edge, and gone at about 1.4 times the crown's radius. A
// tree gives none from its harvest year on, so looking ahead to a later year allows for harvests.
pub fn Canopy.cast(self, tree: Plant, spot: Spot) -> Int {
  claim 0 <= result <= 65_535

  width = Int(@width_of(tree))
  reach = width * width
  nearness = reach - 2 * tree.spot.squared_distance(spot)
  if nearness <= 0 or tree.is_harvested_by(@year) {
    0
  } else {
    @cover_beside(tree) * nearness / reach
  }
}

// A harvest takes all of a tree's shade from its year on, and none before.
pub proof fn shade_ends_at_harvest(crowns: Crowns, tree: Plant, spot: Spot, year: Year) {
  spec canopy = Canopy(crowns, year)
  claim if tree.harvest_year is some(harvest) and year >= harvest {
    canopy.cast(tree, spot) == 0
  } else {
    canopy.cast(tree, spot) == canopy.cast(Plant { ..tree, harvest_year: none }, spot)
  }
}

// Whether the spot is within the tree's shadow. Beyond that, it casts nothing.
pub fn Canopy.reaches(self, tree: Plant, spot: Spot) -> Bool {
  width = Int(@width_of(tree))
  2 * tree.spot.squared_distance(spot) < width * width
}

pub spec fn Canopy.is_within(self, other: Canopy) -> Bool {
  every tree: Plant { @width_of(tree) <= other.width_of(tree) }
}

pub proof fn no_crown_shrinks(crowns: Crowns, year: Year) {
  claim Canopy(crowns, year).is_within(Canopy(crowns, last_year))

  prove every species: Species {
    (now, last) =
      (Canopy(crowns, year).spreads[Int(species)], Canopy(crowns, last_year).spreads[Int(species)])
    now.width <= last.width and now.gain <= last.gain and now.full_width == last.full_width
  } by {
    spreads_only_grow(crowns.get(species), year)
  }
}

proof fn spreads_only_grow(crown: Crown, year: Year) {
  spec (now, last) = (crown.spread(year), crown.spread(last_year))
  claim now.width <= last.width and now.gain <= last.gain
}

pub fn Canopy.cover(self, trees: [Plant], spot: Spot) -> Int {
  trees.sum(tree => @cast(tree, spot))
}

// What claims mean by a spot's cover and shade: every tree, added up afresh.
pub spec fn Canopy.cover_at(self, trees: [Plant], spot: Spot) -> Int {
  trees.sum(tree => @cast(tree, spot))
}

pub spec fn Canopy.shade_at(self, trees: [Plant], spot: Spot) -> Percent {
  shade_of(@cover_at(trees, spot))
}

// A claim's sums have no limit, so they're brought within an Int.
pub spec fn shade_of(cover: Int) -> Percent {
  shade_under(max(Int.min_value(), min(cover, Int.max_value())))
}

// The shade under this much cover, to the nearest percent.
pub fn shade_under(cover: Int) -> Percent {
  rounding_points.partition_point(point => point <= cover)
}

pub proof fn shade_rises_with_cover(less: Int, more: Int) {
  about shade_of(less), shade_of(more)
  claim if less <= more { shade_of(less) <= shade_of(more) }
}

fn cover_for(percent: F64) -> F64 { -1000.0 * (1.0 - percent / 100.0).ln() }

fn whole(cover: F64) -> u16 { u16(cover.to_int_clamped(0, 65_535)) }

const cover_by_percent: List<u16> = List.filled_by(100, i => whole(cover_for(F64(i)).round()))

// The least cover at which each percent gives way to the next.
const rounding_points: List<u16> = List.filled_by(100, i => whole(cover_for(F64(i) + 0.5).ceil()))
