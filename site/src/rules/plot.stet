// The plot, and what's staked out on it.
import json { Json }
import ./ground { Area, Spot, longest_side }
import ./species { Species }

// Two planting holes need a meter between them.
pub const least_gap = 10

pub type Side = Int where 100 <= it <= longest_side

// No two plants share a spot, so the spot says which plant is meant.
pub data Plant { spot: Spot, species: Species, is_kept: Bool = false }

pub fn Plant.is_cocoa(self) -> Bool { @species == :cocoa }

fn are_apart(a: Spot, b: Spot) -> Bool { a.squared_distance(b) >= least_gap * least_gap }

// `width` runs from west to east, and `length` from north to south.
pub type Plot {
  pub readonly width: Side,
  pub readonly length: Side,
  pub readonly plants: List<Plant>,
}
  claim every plant in @plants { plant.spot.x <= @width and plant.spot.y <= @length }
  // allow(slow-guard): a hectare holds only so many plants before two are too close.
  claim every later in 0..@plants.size {
    every earlier in 0..later { are_apart(@plants[earlier].spot, @plants[later].spot) }
  }

pub Plot is Json

pub fn Plot.new(width: Side, length: Side) -> Plot { Plot { width, length, plants: [] } }

pub fn Plot.hectares(self) -> Text { (F64(@width * @length) / 1_000_000.0).to_fixed(2) }

pub fn Plot.cocoa(self) -> List<Spot> {
  @plants.filter(plant => plant.is_cocoa()).map(plant => plant.spot)
}

pub fn Plot.shade_trees(self) -> List<Plant> { @plants.filter(plant => not plant.is_cocoa()) }

pub fn count_of(plants: [Plant], species: Species) -> Int {
  plants.count(plant => plant.species == species)
}

pub fn Plot.plant_at(self, spot: Spot) -> Plant? {
  @plants.first_where(plant => plant.spot == spot)
}

pub fn Plot.nearest(self, spot: Spot, within: Int) -> Plant? {
  plant = try @plants.min_by(plant => plant.spot.squared_distance(spot))
  if plant.spot.squared_distance(spot) <= within * within { plant } else { none }
}

pub fn Plot.has_room(self, spot: Spot) -> Bool {
  spot.x <= @width and spot.y <= @length and @plants.all(plant => are_apart(plant.spot, spot))
}

// Returns false if there's no room for it.
pub fn Plot.add(edit self, plant: Plant) -> ignorable Bool {
  claim result == (old self).has_room(plant.spot)
  claim @plants == if result { old @plants + [plant] } else { old @plants }

  if not @has_room(plant.spot) { return false }
  @plants.push(plant)
  true
}

// Plants each spot that has room, and returns how many had none.
pub fn Plot.add_all(edit self, species: Species, spots: [Spot]) -> ignorable Int {
  var skipped = 0
  for spot in spots {
    if not @add(Plant { spot, species }) { skipped += 1 }
  }

  skipped
}

// Returns false if there's no plant at `from`, or no room at `to`.
pub fn Plot.move(edit self, from: Spot, to: Spot) -> Bool {
  claim @plants.size == old @plants.size
  claim result or identical(self, old self)

  index = @plants.find_where(plant => plant.spot == from) else return false
  var moved = self
  plant = moved.plants.remove(index)
  if not moved.add(Plant { ..plant, spot: to }) { return false }
  self = moved
  true
}

pub fn Plot.erase(edit self, area: Area) { @plants.retain(plant => not area.has(plant.spot)) }

// Trees that are marked to keep stay.
pub fn Plot.erase_species(edit self, species: Species) {
  @plants.retain(plant => plant.species != species or plant.is_kept)
}

pub fn Plot.set_kept(edit self, spot: Spot, is_kept: Bool) {
  index = @plants.find_where(plant => plant.spot == spot) else return
  @plants[index].is_kept = is_kept
}

// Plants that fall outside the new edges are dropped.
pub fn Plot.resize(edit self, width: Side, length: Side) {
  @plants.retain(plant => plant.spot.x <= width and plant.spot.y <= length)
  @width = width
  @length = length
}
