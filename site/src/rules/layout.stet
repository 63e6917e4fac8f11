// Where the plants of a row or a grid go, and what gives way to an old tree.
import ./ground { Meters, Spot }
import ./plant { OldTree, Plant }
import ./plot { Plot }
import ./species { Plantable, ShadeSpecies }

pub type Spacing = Meters where 1.0 <= it <= 50.0

pub table usual_spacing(species: Plantable) -> Spacing {
  :cocoa or :banana => 3.0
  :gliricidia       => 6.0
  else              => 12.0
}

// A row begins at `from`, and runs along or across the plot, whichever is nearer to `toward`.
pub fn row(from: Spot, toward: Spot, spacing: Spacing) -> List<Spot> {
  (east, south, step) = (toward.x - from.x, toward.y - from.y, spacing.units)
  if east.abs() >= south.abs() {
    List.filled_by(east.abs() / step + 1, i => Spot { ..from, x: from.x + i * step * east.sign() })
  } else {
    List.filled_by(south.abs() / step + 1, i => Spot {
      ..from,
      y: from.y + i * step * south.sign(),
    })
  }
}

// An old tree is where it is, so it takes out the planned plants that are less than 1 m away.
// Returns false if it's that near another old tree, or off the plot.
pub fn place_old_tree(edit plot: Plot, species: ShadeSpecies, spot: Spot, today: OldTree) -> Bool {
  spec is_clear = every plant in old plot.plants {
    plant.today is none or plant.spot.squared_distance(spot) >= 100
  }

  claim result == (is_clear and spot.x <= old plot.width and spot.y <= old plot.length)
  claim result or identical(plot, old plot)
  claim if result {
    plot.plants
      == (old plot.plants).filter(plant => plant.spot.squared_distance(spot) >= 100)
        + [Plant { spot, species, number: plot.issued?.get(species), today }]
  }

  claim plot.has_fixed_tags_of(old plot)

  // It never costs the grower another tree that's standing.
  claim every tree in old plot.plants { tree.today is none or plot.plants.has(tree) }

  if not plot.has_room_for_old_tree(spot) { return false }
  plot.make_room(spot)
  plot.add(Plant { spot, species, today })
}

// Replaces a species with a grid of it, so that trying another spacing doesn't pile one grid on
// another. Returns how many spots had no room.
pub fn fill(edit plot: Plot, species: Plantable, spacing: Spacing) -> ignorable Int {
  claim plot.width == old plot.width and plot.length == old plot.length
  claim every plant in old plot.plants {
    if plant.is_kept or plant.today is not none or plant.species != species {
      plot.plants.has(plant)
    }
  }

  plot.erase_species(species)
  spots = match species.role {
    :crop => cocoa_grid(plot, spacing)
    :temporary => grid(plot, spacing)
    :timber => timber_grid(plot, spacing)
  }

  plot.add_all(species, spots)
}

// A slide can push a row off the plot, so cocoa is slid only if it loses no trees by that.
fn cocoa_grid(plot: Plot, spacing: Spacing) -> List<Spot> {
  (slid, centered) = (grid(plot, spacing), grid(Plot(plot.width, plot.length), spacing))
  if count_with_room(plot, slid) >= count_with_room(plot, centered) { slid } else { centered }
}

fn count_with_room(plot: Plot, spots: [Spot]) -> Int { spots.count(spot => plot.has_room(spot)) }

// A second kind of timber is staggered by half a step, if that puts fewer within 5 m of the first.
fn timber_grid(plot: Plot, spacing: Spacing) -> List<Spot> {
  centered = grid(plot, spacing)
  if 2 * spacing.units > min(plot.width, plot.length) { return centered }
  staggered = grid(plot, spacing, stagger: (spacing.units / 2).round_down(5))
  if near_timber(plot, staggered) < near_timber(plot, centered) { staggered } else { centered }
}

fn near_timber(plot: Plot, spots: [Spot]) -> Int {
  timber = plot.plants.filter(plant => plant.species.role == :timber)
  spots.count(spot => timber.any(tree => tree.spot.squared_distance(spot) < 50 * 50))
}

// How far a grid may slide each way from the middle of the plot. The earlier wins a tie.
const slides = [0, 5, -5, 10, -10, 15, -15]

// A square grid over the whole plot, slid to where it's least crowded by what's there already. That
// puts shade trees between the cocoa rows.
pub fn grid(plot: Plot, spacing: Spacing, stagger: Int = 0) -> List<Spot> {
  crowding = crowding_by_cell(plot)
  grids = slides.flat_map(east => {
    slides.map(south => slid_grid(plot, spacing.units, stagger + east, stagger + south))
  })

  roomiest = grids.sorted_by(spots => {
    spots.sum(spot => crowding.get(cell_of(spot)) else 0) * 100 / spots.size
  })

  // Where every gap is taken, the roomiest grid lies right on top of what's in them.
  usable = roomiest.find_where(spots => 2 * count_with_room(plot, spots) > spots.size)
  roomiest[usable else 0]
}

fn slid_grid(plot: Plot, step: Int, east: Int, south: Int) -> List<Spot> {
  across = marks(plot.width, step, east)
  marks(plot.length, step, south).flat_map(y => across.map(x => Spot { x, y }))
}

// Marks every `step` along a side, and never on its ends. Before the slide, their margins are even
// to the half meter, which is easy to measure out.
fn marks(side: Int, step: Int, slide: Int) -> List<Int> {
  count = max(1, side / step)
  margin = ((side - (count - 1) * step) / 2).round_down(5)
  List.filled_by(count, i => margin + slide + i * step).filter(mark => 0 < mark < side)
}

// Cells are half a meter across.
fn cell_of(spot: Spot) -> (Int, Int) { (spot.x / 5, spot.y / 5) }

// Each plant crowds the cells within 2 m of it, and the nearer ones more.
fn crowding_by_cell(plot: Plot) -> Map<(Int, Int), Int> {
  var crowding = Map<(Int, Int), Int>()
  for plant in plot.plants {
    (x, y) = cell_of(plant.spot)
    for east in -3..=3 {
      for south in -3..=3 {
        crowding.get_or_insert((x + east, y + south), 0) += max(0, 16 - east * east - south * south)
      }
    }
  }

  crowding
}
