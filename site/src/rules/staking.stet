// How the plants are tagged and measured out in the field.
import ./ground { Spot }
import ./plot { Plant }
import ./species { Species }

// From north to south, and along each line from west to east.
pub fn in_walking_order(plants: [Plant]) -> List<Plant> {
  plants.sorted_by(plant => (plant.spot.y, plant.spot.x))
}

pub fn in_tag_order(plants: [Plant]) -> List<Plant> {
  in_walking_order(plants).sorted_by(plant => Int(plant.species))
}

// What's written on each stake, such as "B12" for the twelfth banana in walking order.
pub fn tags(plants: [Plant]) -> Map<Spot, Text> {
  var by_spot = Map<Spot, Text>(), counts = Map<Species, Int>()
  for plant in in_walking_order(plants) {
    edit count = counts.get_or_insert(plant.species, 0)
    count += 1
    by_spot[plant.spot] = "{plant.species.letter}{count}"
  }

  by_spot
}
