// What to ask the nursery for.
import fields
import ./plant { Plant, count_of }
import ./species { Species }

// Spares replace the plants that die in their first year.
pub type SparePercent = Int where 0 <= it <= 100

pub data OrderLine { species: Species, staked: Int, spares: Int, total: Int }
pub OrderLine is fields.Fields

pub fn nursery_order(plants: [Plant], spare_percent: SparePercent) -> List<OrderLine> {
  // An old tree needs no stake, and is never ordered.
  spec stakes = plants.filter(plant => plant.today is none)
  claim every plant in stakes {
    any line in result { line.species == plant.species }
  }

  // No species is ordered twice, or without a stake.
  claim result.all_distinct(line => line.species)
  claim every line in result {
    line.staked > 0
      and line.staked == stakes.count(plant => plant.species == line.species)
      and line.total == line.staked + line.spares
  }

  // Spares are rounded up, and by less than one plant.
  claim every line in result { 0 <= line.spares * 100 - line.staked * spare_percent < 100 }

  // From the buyer's side: apart from the spares, they pay for one plant for each stake.
  claim result.sum(line => line.total - line.spares) == stakes.size

  planned = plants.filter(plant => not plant.is_old())
  lines = Species.all.map(species => line_for(species, planned, spare_percent))
  prove every plant in planned { lines[Int(plant.species)].staked > 0 }
  proof each_plant_has_one_species(planned)
  prove lines.sum(line => line.total - line.spares) == planned.size
  lines.filter(line => line.staked > 0)
}

proof fn each_plant_has_one_species(plants: [Plant]) {
  claim Species.all.sum(species => plants.count(plant => plant.species == species)) == plants.size

  if plants.size > 0 { each_plant_has_one_species(plants[..plants.size - 1]) }
}

fn line_for(species: Species, plants: [Plant], spare_percent: SparePercent) -> OrderLine {
  staked = count_of(plants, species)
  spares = (staked * spare_percent).ceil_div(100)
  OrderLine { species, staked, spares, total: staked + spares }
}
