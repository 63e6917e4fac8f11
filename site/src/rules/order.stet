// What to ask the nursery for.
import fields
import ./plot { Plant, count_of }
import ./species { Species }

// Spares replace the plants that die in their first year.
pub type SparePercent = Int where 0 <= it <= 100, "Enter from 0 to 100 percent."

pub data OrderLine { species: Species, staked: Int, spares: Int, total: Int }
pub OrderLine is fields.Fields

pub fn nursery_order(plants: [Plant], spare_percent: SparePercent) -> List<OrderLine> {
  claim every plant in plants {
    any line in result { line.species == plant.species }
  }

  claim every line in result {
    line.staked == plants.count(plant => plant.species == line.species)
      and line.total == line.staked + line.spares
  }

  // Spares are rounded up, and by less than one plant.
  claim every line in result { 0 <= line.spares * 100 - line.staked * spare_percent < 100 }

  Species.all
    .map(species => line_for(species, plants, spare_percent))
    .filter(line => line.staked > 0)
}

fn line_for(species: Species, plants: [Plant], spare_percent: SparePercent) -> OrderLine {
  staked = count_of(plants, species)
  spares = (staked * spare_percent).ceil_div(100)
  OrderLine { species, staked, spares, total: staked + spares }
}
