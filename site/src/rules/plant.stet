// One plant, whether it's planned or already standing.
import ./ground { Spot }
import ./shade { CrownWidth, Density, last_year }
import ./species { Species }

pub type TagNumber = Int where it >= 1

pub type HarvestYear = Int where 2 <= it <= last_year

// A tree that's already standing, as it is today. Only an Other tree goes by its own `density` and
// `name`, and the rest by their species'.
pub data OldTree { width: CrownWidth, density: Density = 50, name: Text = "" }

// No two plants share a spot, so the spot says which plant is meant. `number` is the one on its
// tag, and is none in a draft, whose tags are counted afresh from the northwest corner. `today` is
// none for a plant that's only planned. A tree is felled at the start of its `harvest_year`, so a
// kept one has none.
pub data Plant {
  spot: Spot,
  species: Species,
  is_kept: Bool = false,
  number: TagNumber? = none,
  today: OldTree? = none,
  harvest_year: HarvestYear? = none,
}
  where (if today is none { species != :other } else { species != :cocoa })
    and (harvest_year is none or species.role == :timber and not is_kept)

pub fn Plant.is_cocoa(self) -> Bool { @species == :cocoa }

pub fn Plant.is_old(self) -> Bool { @today is not none }

pub fn Plant.is_harvested_by(self, year: Int) -> Bool {
  @harvest_year is some(harvest) and harvest <= year
}

// Its species, or the name that an Other tree has been given.
pub fn Plant.label(self) -> Text {
  if @species == :other and @today is some(today) and not today.name.is_blank() {
    return today.name
  }

  @species.label
}

pub spec fn Plant.is_in_place_of(self, other: Plant) -> Bool {
  @spot == other.spot and @species == other.species
}

pub fn count_of(plants: [Plant], species: Species) -> Int {
  plants.count(plant => plant.species == species)
}

// From north to south, and along each line from west to east.
pub spec fn comes_before(a: Spot, b: Spot) -> Bool { a.y < b.y or a.y == b.y and a.x < b.x }

pub spec fn is_a_walk(plants: [Plant]) -> Bool {
  every i in 0..plants.size {
    every j in 0..i { comes_before(plants[j].spot, plants[i].spot) }
  }
}

pub fn in_walking_order(plants: [Plant]) -> List<Plant> {
  plants.sorted_by(plant => (plant.spot.y, plant.spot.x))
}
