// The plot: what always holds of it, and what can be asked of it. Its edits are in plot_edits.stet.
import json { Json }
import ./ground { Area, Spot, longest_side }
import ./plant { HarvestYear, OldTree, Plant, TagNumber, count_of }
import ./species { Plantable, Species }
import ./tags { Issued, draft_numbers, is_numbered_by, share_a_tag, tag_on, tags_by_spot }

part plot_edits

// Two planting holes need a meter between them.
pub const least_gap = 10

pub type Side = Int where 100 <= it <= longest_side

fn are_apart(a: Spot, b: Spot) -> Bool { a.squared_distance(b) >= least_gap * least_gap }

// `width` runs from west to east, and `length` from north to south. `issued` is none in a draft.
pub type Plot {
  pub readonly width: Side,
  pub readonly length: Side,
  pub readonly plants: List<Plant>,
  pub readonly issued: Issued? = none,
}
  claim every plant in @plants { plant.spot.x <= @width and plant.spot.y <= @length }
  // allow(slow-guard): a hectare holds only so many plants before two are too close.
  claim every later in 0..@plants.size {
    every earlier in 0..later { are_apart(@plants[earlier].spot, @plants[later].spot) }
  }
  claim every plant in @plants { is_numbered_by(plant, @issued) }
  // allow(slow-guard): as above.
  claim @issued is none or every later in 0..@plants.size {
    every earlier in 0..later { not share_a_tag(@plants[earlier], @plants[later]) }
  }
  // No edit loses a kept tree or its mark, including one that's added later. The exceptions are
  // those that the grower aims at a tree, and each says just which plants it touches.
  claim every method except [move, erase, make_room, set_kept] { @has_kept_trees_of(old self) }
  // Nor does any hand a fixed tag on. `move` says for itself that the plant takes its tag along.
  claim every method except [move, release_tags] { @has_fixed_tags_of(old self) }
  // And a plant that stays where it is keeps its tag.
  claim every method except [release_tags] {
    every was in old @plants {
      every plant in @plants {
        if plant.spot == was.spot and was.number is not none { share_a_tag(plant, was) }
      }
    }
  }

pub Plot is Json

// Whether each tree that was kept in `earlier` is still here and kept, unless it's off the plot
// now.
pub spec fn Plot.has_kept_trees_of(self, earlier: Plot) -> Bool {
  every tree in earlier.plants {
    if tree.is_kept and tree.spot.x <= @width and tree.spot.y <= @length {
      any plant in @plants { plant.is_kept and plant.is_in_place_of(tree) }
    }
  }
}

// The same, wherever the plot's edges are now.
pub spec fn Plot.has_all_kept_trees_of(self, earlier: Plot) -> Bool {
  every tree in earlier.plants {
    if tree.is_kept {
      any plant in @plants { plant.is_kept and plant.is_in_place_of(tree) }
    }
  }
}

// Whether tags that were fixed in `earlier` still are. Each plant has the tag that it had then, or
// else a number that hadn't been issued yet.
pub spec fn Plot.has_fixed_tags_of(self, earlier: Plot) -> Bool {
  if earlier.issued is some(before) {
    @issued is some(now)
      and (every species: Species { now.get(species) >= before.get(species) })
      and every plant in @plants {
        (plant.number else 0) > before.get(plant.species)
          or any was in earlier.plants { was.spot == plant.spot and share_a_tag(was, plant) }
      }
  }
}

pub fn Plot.new(width: Side, length: Side) -> Plot { Plot { width, length, plants: [] } }

pub fn Plot.hectares(self) -> Text { (F64(@width * @length) / 1_000_000.0).to_fixed(2) }

pub fn Plot.cocoa(self) -> List<Spot> {
  claim result == @plants.filter(plant => plant.species == :cocoa).map(plant => plant.spot)

  @plants.filter(plant => plant.is_cocoa()).map(plant => plant.spot)
}

pub fn Plot.shade_trees(self) -> List<Plant> {
  claim result == @plants.filter(plant => plant.species != :cocoa)

  @plants.filter(plant => not plant.is_cocoa())
}

pub fn Plot.has_old_trees(self) -> Bool { @plants.any(plant => plant.is_old()) }

pub fn Plot.plants_missing_from(self, other: Plot) -> List<Plant> {
  claim result == @plants.filter(plant => not other.plants.has(plant))

  left = Set.of(other.plants)
  @plants.filter(plant => not left.has(plant))
}

pub fn Plot.kept_trees_missing_from(self, other: Plot) -> List<Plant> {
  claim if result.is_empty() { other.has_all_kept_trees_of(self) }

  @plants.filter(plant => plant.is_kept and not other.plants.has(plant))
}

pub fn Plot.plant_at(self, spot: Spot) -> Plant? {
  @plants.first_where(plant => plant.spot == spot)
}

pub fn Plot.nearest(self, spot: Spot, within: Int) -> Plant? {
  plant = try @plants.min_by(plant => plant.spot.squared_distance(spot))
  if plant.spot.squared_distance(spot) <= within * within { plant } else { none }
}

pub fn Plot.has_room(self, spot: Spot) -> Bool {
  spot.x <= @width and spot.y <= @length and @plants.all(plant => are_apart(plant.spot, spot))
}

// Planned plants give way to an old tree, so only another old one can stop it.
pub fn Plot.has_room_for_old_tree(self, spot: Spot) -> Bool {
  spot.x <= @width
    and spot.y <= @length
    and @plants.all(plant => not plant.is_old() or are_apart(plant.spot, spot))
}

pub fn Plot.has_fixed_tags(self) -> Bool { @issued is not none }

pub fn Plot.tags(self) -> Map<Spot, Text> {
  claim every plant in @plants {
    result.get(plant.spot) is some(text) and text == tag_on(@plants, plant)
  }

  tags_by_spot(@plants)
}

// The gap again, in plain numbers, so that it doesn't rest on `are_apart` or what that calls.
pub proof fn plants_are_a_meter_apart(plot: Plot, i: Size, j: Size) {
  require i < j < plot.plants.size

  spec (a, b) = (plot.plants[i].spot, plot.plants[j].spot)
  claim (a.x - b.x) * (a.x - b.x) + (a.y - b.y) * (a.y - b.y) >= 100
}

// No tag can send someone to the wrong plant.
pub proof fn tags_are_unique(plot: Plot, a: Plant, b: Plant) {
  require plot.plants.has(a) and plot.plants.has(b)
  claim if tag_on(plot.plants, a) == tag_on(plot.plants, b) { a == b }
}
