// Every change that can be made to a plot. Each also has to keep the claims on the type itself.
part of plot

// Gives the plant its species' next number, if the tags are fixed. Returns false if there's no room
// for it.
pub fn Plot.add(edit self, plant: Plant) -> ignorable Bool {
  claim result == (old self).has_room(plant.spot)
  claim result or identical(self, old self)
  claim if result {
    @plants == old @plants + [Plant { ..plant, number: @issued?.get(plant.species) }]
  }

  claim if result and old @issued is some(before) {
    @issued?.get(plant.species) == before.get(plant.species) + 1
  }

  claim @has_size_of(old self) and @has_fixed_tags() == old @has_fixed_tags()

  if not @has_room(plant.spot) { return false }
  var number: TagNumber? = none
  if edit @issued is some(issued) { number = issued.issue(plant.species) }
  @plants.push(Plant { ..plant, number })
  true
}

// Plants each spot that has room, and returns how many had none. Fixed tags are given out from the
// northwest corner, whichever way a row was drawn.
pub fn Plot.add_all(edit self, species: Plantable, spots: [Spot]) -> ignorable Int {
  claim (old @plants).is_prefix_of(@plants) and @has_size_of(old self)
  claim @plants.size == old @plants.size + spots.size - result
  claim every spot in spots { not @has_room(spot) }
  claim every plant in @plants[old @plants.size..] {
    plant.species == species
      and spots.has(plant.spot)
      and not plant.is_kept
      and plant.today is none
      and plant.harvest_year is none
  }

  var skipped = 0
  var in_turn: List<Spot> = copy spots
  if @has_fixed_tags() { in_turn.sort_by(spot => (spot.y, spot.x)) }
  for done, spot in in_turn {
    invariant every i in 0..done { not @has_room(in_turn[i]) }

    if not @add(Plant { spot, species }) { skipped += 1 }
  }

  skipped
}

// Returns false if there's no plant at `from`, or no room at `to`.
pub fn Plot.move(edit self, from: Spot, to: Spot) -> Bool {
  spec is_clear = every plant in old @plants { plant.spot == from or are_apart(plant.spot, to) }
  spec is_planted = any plant in old @plants { plant.spot == from }
  claim result == (is_planted and is_clear and to.x <= @width and to.y <= @length)
  claim result or identical(self, old self)
  claim @plants.size == old @plants.size and @has_size_of(old self) and @issued == old @issued

  // The plant takes its keep mark, its fixed tag and its harvest year with it, and the others stay
  // as they were.
  claim every plant in old @plants {
    @plants.has(if result and plant.spot == from { Plant { ..plant, spot: to } } else { plant })
  }

  index = @plants.find_where(plant => plant.spot == from) else return false
  var moved = self
  plant = moved.plants.remove(index)
  if not moved.has_room(to) { return false }
  moved.plants.push(Plant { ..plant, spot: to })
  self = moved
  true
}

pub fn Plot.erase(edit self, area: Area) {
  claim @plants == (old @plants).filter(plant => not area.has(plant.spot))
  claim @has_size_of(old self)

  @plants.retain(plant => not area.has(plant.spot))
}

// Erases the planned plants that are too near the spot.
pub fn Plot.make_room(edit self, spot: Spot) {
  claim @plants
    == (old @plants).filter(plant => plant.today is not none or are_apart(plant.spot, spot))
  claim @has_size_of(old self) and @issued == old @issued

  @plants.retain(plant => plant.is_old() or are_apart(plant.spot, spot))
}

// Old trees stay, and so do those that are marked to keep.
pub fn Plot.erase_species(edit self, species: Species) {
  claim @plants == (old @plants).filter(
    plant => plant.is_kept or plant.today is not none or plant.species != species
  )
  claim @has_size_of(old self)

  @plants.retain(plant => plant.species != species or plant.is_kept or plant.is_old())
}

// Erases those of `trees` that aren't marked to keep.
pub fn Plot.leave_out(edit self, trees: [Plant]) {
  claim @plants == (old @plants).filter(plant => plant.is_kept or not trees.has(plant))
  claim @has_size_of(old self)

  unwanted = Set.of(trees)
  @plants.retain(plant => plant.is_kept or not unwanted.has(plant))
}

// A kept tree stands in every year, so keeping one cancels its harvest.
pub fn Plot.set_kept(edit self, spot: Spot, is_kept: Bool) {
  claim @plants.size == old @plants.size and @has_size_of(old self)
  claim every i, plant in old @plants {
    harvest_year = if is_kept { none } else { plant.harvest_year }
    @plants[i] == if plant.spot == spot { Plant { ..plant, is_kept, harvest_year } } else { plant }
  }

  index = @plants.find_where(plant => plant.spot == spot) else return
  if is_kept { @plants[index].harvest_year = none }
  @plants[index].is_kept = is_kept
}

// Only timber and Other trees are harvested, and never a kept one.
pub fn Plot.set_harvest_year(edit self, spot: Spot, harvest_year: HarvestYear?) {
  claim @plants.size == old @plants.size and @has_size_of(old self) and @issued == old @issued
  claim every i, plant in old @plants {
    may_change = plant.species is :terminalia | :mahogany | :other and not plant.is_kept
    @plants[i]
      == if plant.spot == spot and may_change { Plant { ..plant, harvest_year } } else { plant }
  }

  index = @plants.find_where(plant => plant.spot == spot) else return
  if @plants[index].species.role != :timber or @plants[index].is_kept { return }
  @plants[index].harvest_year = harvest_year
}

// Makes a tree old with these figures, or planned if there are none. Cocoa is always planned, and
// an Other tree always old.
pub fn Plot.set_today(edit self, spot: Spot, today: OldTree?) {
  claim @plants.size == old @plants.size and @has_size_of(old self) and @issued == old @issued
  claim every i, plant in old @plants {
    may_change = plant.species != :cocoa and (plant.species != :other or today is not none)
    @plants[i] == if plant.spot == spot and may_change { Plant { ..plant, today } } else { plant }
  }

  index = @plants.find_where(plant => plant.spot == spot) else return
  species = @plants[index].species
  if species == :cocoa or species == :other and today is none { return }
  @plants[index].today = today
}

// Plants that fall outside the new edges are dropped.
pub fn Plot.resize(edit self, width: Side, length: Side) {
  claim @width == width and @length == length
  claim @plants == (old @plants).filter(plant => plant.spot.x <= width and plant.spot.y <= length)

  @plants.retain(plant => plant.spot.x <= width and plant.spot.y <= length)
  @width = width
  @length = length
}

// Each plant keeps the tag that it has now.
pub fn Plot.fix_tags(edit self) {
  claim @has_fixed_tags() and @has_layout_of(old self)
  claim every i, plant in old @plants { tag_on(@plants, @plants[i]) == tag_on(old @plants, plant) }

  if @has_fixed_tags() { return }
  number_at = draft_numbers(@plants)
  issued = Issued(@plants)
  prove every plant in @plants { number_at[plant.spot] <= count_of(@plants, plant.species) }
  prove every species: Species { issued.get(species) == count_of(@plants, species) }
  @plants = @plants.map(plant => Plant { ..plant, number: number_at[plant.spot] })
  @issued = issued
}

// Makes the plot a draft again.
pub fn Plot.release_tags(edit self) {
  claim not @has_fixed_tags() and @has_layout_of(old self)

  @plants = @plants.map(plant => Plant { ..plant, number: none })
  @issued = none
}

// Whether the plots differ in nothing but their tags.
spec fn Plot.has_layout_of(self, other: Plot) -> Bool {
  @has_size_of(other) and @plants.size == other.plants.size and every i, plant in other.plants {
    @plants[i].is_in_place_of(plant)
      and @plants[i].is_kept == plant.is_kept
      and @plants[i].today == plant.today
      and @plants[i].harvest_year == plant.harvest_year
  }
}

spec fn Plot.has_size_of(self, other: Plot) -> Bool {
  @width == other.width and @length == other.length
}
