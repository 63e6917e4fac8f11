import ../testing/plans { at, old_tree }
import ./ground { Area }
import ./layout { fill, place_old_tree, row }
import ./plant { OldTree }
import ./plot { Plot }
import ./species { Plantable, ShadeSpecies, plantable }

test "each species has its own letter, and is numbered from 1" {
  var plot = Plot(100, 100)
  for i, species in plantable { plot.add_all(species, [at(i * 10, 50), at(i * 10, 20)]) }
  for y in [50, 20] { plot.add(old_tree(:other, at(90, y), 10.0)) }
  plot.add(old_tree(:mahogany, at(90, 35), 10.0))
  expect plot.plants.map(plant => plot.tags()[plant.spot]).join(" ")
    == "C2 C1 B2 B1 G2 G1 T2 T1 M3 M1 O2 O1 M2"
}

// Places are on a coarse grid, so that steps often meet.
type Peg = Int where 0 <= it <= 4
data Place { x: Peg, y: Peg }

fn Place.spot(self) -> Spot { at(@x * 30, @y * 30) }

type Step =
  | plant_row(Plantable, Place, Place)
  | fill_plot(Plantable)
  | move(Place, Place)
  | erase(Place, Place)
  | clear(Species)
  | keep(Place)
  | resize(is_small: Bool)
  | fix_again
  | place_old(ShadeSpecies, Place)
  | switch(Place, OldTree?)
  | leave_out(Place)

// The field as the staking team sees it: a tag on each stake, and a count for each species.
data Field { stakes: Map<Spot, Text>, highest: Map<Species, Int> }

// Pulls the stakes whose plants have gone, and tags the new plants from the northwest corner.
fn Field.restake(edit self, plot: Plot) {
  @stakes.retain((spot, _) => plot.plant_at(spot) is not none)
  for plant in plot.plants.sorted_by(plant => plant.spot.y * 10_000 + plant.spot.x) {
    if @stakes.has(plant.spot) { continue }
    @highest.get_or_insert(plant.species, 0) += 1
    @stakes[plant.spot] = "{plant.species.letter}{@highest[plant.species]}"
  }
}

test "fixed tags are those on the stakes in the field, after any edits" (steps: List<Step>) {
  var plot = Plot(120, 120), field = Field { stakes: Map(), highest: Map() }
  plot.add_all(:banana, row(at(120, 30), at(0, 30), 3.0))
  plot.add_all(:cocoa, row(at(60, 120), at(60, 0), 6.0))
  plot.fix_tags()
  field.restake(plot)
  for step in steps {
    match step {
      :plant_row(species, from, to) => plot.add_all(species, row(from.spot(), to.spot(), 3.0))
      :fill_plot(species) => {
        for plant in plot.plants {
          if plant.species == species and not plant.is_kept and plant.today is none {
            _ = field.stakes.swap_remove(plant.spot)
          }
        }

        fill(edit plot, species, 6.0)
      }
      :move(from, to) => if plot.move(from.spot(), to.spot()) {
        field.stakes[to.spot()] = field.stakes.swap_remove(from.spot()) else panic("no stake")
      }
      :erase(from, to) => plot.erase(Area { from: from.spot(), to: to.spot() })
      :clear(species) => plot.erase_species(species)
      :keep(place) => plot.set_kept(place.spot(), true)
      :resize(is_small) => plot.resize(if is_small { 100 } else { 120 }, 120)
      :fix_again => plot.fix_tags()
      :place_old(species, place) => if place_old_tree(edit plot, species, place.spot(), OldTree {
        width: 5.0,
      }) {
        _ = field.stakes.swap_remove(place.spot())
      }
      :switch(place, today) => plot.set_today(place.spot(), today)
      :leave_out(place) => plot.leave_out(plot.plants.filter(plant => plant.spot == place.spot()))
    }

    field.restake(plot)
    expect plot.tags() == field.stakes
  }

  plot.release_tags()
  var afresh = Field { stakes: Map(), highest: Map() }
  afresh.restake(plot)
  expect plot.tags() == afresh.stakes
}
