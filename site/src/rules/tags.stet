// The tags on the stakes, such as "B12": how their numbers are given out, and how they're written.
// `plants` is always all that's on a plot, since a draft's numbers depend on the rest.
import fields
import ./ground { Spot }
import ./plant { Plant, TagNumber, comes_before, count_of, in_walking_order, is_a_walk }
import ./species { Species }

// A plant's number in a draft, such as 12 for the twelfth banana on the walk.
spec fn number_among(plants: [Plant], plant: Plant) -> Int {
  1 + plants.count(other => other.species == plant.species and comes_before(other.spot, plant.spot))
}

// What claims mean by a plant's number, and by its tag.
pub spec fn number_on(plants: [Plant], plant: Plant) -> Int {
  plant.number else number_among(plants, plant)
}

pub spec fn tag_on(plants: [Plant], plant: Plant) -> [u8] {
  plant.species.letter.bytes + signed_decimal(number_on(plants, plant))
}

spec fn share_no_spot(plants: [Plant]) -> Bool {
  every later in 0..plants.size {
    every earlier in 0..later { plants[earlier].spot != plants[later].spot }
  }
}

pub fn draft_numbers(plants: [Plant]) -> Map<Spot, Int> {
  proved require share_no_spot(plants)
  claim every plant in plants { result.get(plant.spot) == number_among(plants, plant) }

  var by_spot = Map<Spot, Int>(), counts = Map<Species, Int>()
  walk = in_walking_order(plants)
  for done, plant in walk {
    invariant every species: Species {
      (counts.get(species) else 0) == walk[..done].count(it => it.species == species)
    }

    invariant every i in 0..done { by_spot.get(walk[i].spot) == number_among(walk, walk[i]) }

    proof number_is_place_on_walk(walk, done)

    edit count = counts.get_or_insert(plant.species, 0)
    count += 1
    by_spot[plant.spot] = count
  }

  by_spot
}

proof fn number_is_place_on_walk(walk: [Plant], i: Int) {
  require is_a_walk(walk) and 0 <= i < walk.size
  claim number_among(walk, walk[i]) == 1 + walk[..i].count(it => it.species == walk[i].species)
}

// The highest number that each species has had since the tags were fixed.
pub data Issued { highest: Map<Species, Size> }

// What has been issued when a draft's tags are fixed.
pub fn Issued.new(plants: [Plant]) -> Issued {
  Issued { highest: Map.of(Species.all, species => (species, count_of(plants, species))) }
}

pub fn Issued.get(self, species: Species) -> Size { @highest.get(species) else 0 }

pub fn Issued.issue(edit self, species: Species) -> TagNumber {
  next = @get(species) + 1
  @highest[species] = next
  next
}

// `issued` is none in a draft, whose plants have no numbers of their own.
pub fn is_numbered_by(plant: Plant, issued: Issued?) -> Bool {
  number = plant.number else return issued is none
  issued is some(so_far) and number <= so_far.get(plant.species)
}

pub fn share_a_tag(a: Plant, b: Plant) -> Bool {
  a.species == b.species and a.number is not none and a.number == b.number
}

pub fn numbers_by_spot(plants: [Plant]) -> Map<Spot, Int> {
  proved require share_no_spot(plants)
  claim every plant in plants { result.get(plant.spot) == number_on(plants, plant) }

  counted = draft_numbers(plants)
  Map.of(plants, plant => (plant.spot, plant.number else counted[plant.spot]))
}

pub fn tag(species: Species, number: Int) -> Text { "{species.letter}{number}" }

// What's written on each stake.
pub fn tags_by_spot(plants: [Plant]) -> Map<Spot, Text> {
  proved require share_no_spot(plants)
  claim every plant in plants {
    result.get(plant.spot) is some(text) and text == tag_on(plants, plant)
  }

  number_at = numbers_by_spot(plants)
  Map.of(plants, plant => (plant.spot, tag(plant.species, number_at[plant.spot])))
}

pub fn in_tag_order(trees: [Plant]) -> List<Plant> {
  claim is_permutation(result, trees)

  in_walking_order(trees).sorted_by(tree => (Int(tree.species), tree.number else 0))
}

pub data Tagged { tree: Plant, tag: Text }
pub Tagged is fields.Fields

// Whether `list` has just these trees, each once and with its tag.
pub spec fn lists(list: [Tagged], trees: [Plant], tag_at: Map<Spot, Text>) -> Bool {
  is_permutation(list.map(item => item.tree), trees)
    and every item in list { tag_at.get(item.tree.spot) == item.tag }
}

pub fn tagged(trees: [Plant], tag_at: Map<Spot, Text>) -> List<Tagged> {
  claim lists(result, trees, tag_at)

  in_tag_order(trees).map(tree => Tagged { tree, tag: tag_at[tree.spot] })
}

pub fn tag_list(list: [Tagged]) -> Text { list.map(item => item.tag).join(", ") }
