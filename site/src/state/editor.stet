// The tool in hand, and what a press, a drag and a release on the map do with it. The plan changes
// only at the release, so an interrupted gesture leaves it as it was.
import ../rules/ground { Area, Offset, Spot }
import ../rules/layout { row }
import ../rules/plant { Plant }
import ../rules/species { Plantable, ShadeSpecies }
import ./open_plan
import ./planting
import ./spacings

// The pointer snaps to half meters, and picks a plant from a little over a meter away.
pub const snap = 5
const reach = 12

pub type Tool = select | keep | erase | plant(Plantable) | old_tree

// What letting go would do.
pub type Intent =
  | nothing
  | pick(Plant)
  | move(Plant, to: Spot)
  | toggle_kept(Plant)
  | erase(Area)
  | plant(Plantable, spots: List<Spot>)
  | refuse_spacing
  | old_tree(ShadeSpecies, Spot)

// It becomes a drag once the pointer is `slack` away, so that a click that slips is still a click.
data Press { spot: Spot, slack: Offset = snap, is_touch: Bool = false }

pub var tool = Tool.select
pub var old_species: ShadeSpecies = :other
pub var is_side_on = false
var pointer: Spot? = none
var pressed: Press? = none
var selected_spot: Spot? = none

pub live cursor = @pointer.map(snapped)
pub live is_pressed = @pressed is not none
pub live selected = if @selected_spot is some(spot) { open_plan.plot.plant_at(spot) } else { none }

pub live intent = if @pointer is some(to) {
  intent_of(@pressed else Press { spot: to }, to)
} else {
  Intent.nothing
}

fn snapped(spot: Spot) -> Spot {
  Spot {
    x: min((spot.x + snap / 2).round_down(snap), open_plan.plot.width),
    y: min((spot.y + snap / 2).round_down(snap), open_plan.plot.length),
  }
}

fn intent_of(start: Press, end: Spot) -> Intent {
  is_drag = start.spot.squared_distance(end) >= start.slack * start.slack
  (from, to) = (start.spot, if is_drag { end } else { start.spot })
  match (@tool, open_plan.plot.nearest(from, reach)) {
    (:plant(species), _) if not is_drag => :plant(species, [snapped(from)])
    (:plant(species), _) => {
      spacing = spacings.of(species) else return :refuse_spacing
      :plant(species, row(snapped(from), snapped(to), spacing))
    }
    (:old_tree, _) => if is_drag { :nothing } else { :old_tree(@old_species, snapped(from)) }
    (:erase, _) if is_drag => :erase(Area { from, to })
    (_, none) => :nothing
    (:erase, some(plant)) => :erase(Area { from: plant.spot, to: plant.spot })
    (:keep, _) if is_drag => :nothing
    (:keep, some(plant)) => if plant.is_cocoa() { :pick(plant) } else { :toggle_kept(plant) }

    // A finger also drags to scroll, so it moves only a plant that it has picked first.
    (:select, some(plant)) if is_drag and start.is_touch and @selected != plant => :nothing
    (:select, some(plant)) => if is_drag { :move(plant, snapped(to)) } else { :pick(plant) }
  }
}

pub fn look_side_on(is_on: Bool) { @is_side_on = is_on }

// The tools work only from above, so choosing one brings the map back.
pub fn choose(chosen: Tool) {
  @is_side_on = false
  @tool = chosen
  @pressed = none
  @selected_spot = none
}

pub fn choose_old_species(species: ShadeSpecies) { @old_species = species }

pub fn select(spot: Spot?) { @selected_spot = spot }

pub fn point_at(spot: Spot) { @pointer = spot }

pub fn press(slack: Offset = 0, is_touch: Bool = false) {
  @pressed = @pointer.map(spot => Press { spot, slack: max(slack, snap), is_touch })
}

pub fn release() {
  if not @is_pressed { return }
  chosen = copy @intent
  @pressed = none
  @selected_spot = none
  match chosen {
    :nothing => {}
    :pick(plant) => select(plant.spot)
    :move(plant, to) => select(if planting.move(plant.spot, to) { to } else { plant.spot })
    :toggle_kept(tree) => planting.set_kept(tree.spot, not tree.is_kept)
    :erase(area) => planting.erase(area)
    :plant(species, spots) => planting.plant(species, spots)
    :refuse_spacing => spacings.refuse()
    :old_tree(species, spot) => {
      planting.place_old_tree(species, spot)

      // Its width is the next thing to enter.
      select(spot)
    }
  }
}

pub fn cancel() {
  @pressed = none
  @pointer = none
}

// Moves the cursor by keyboard. It first appears on the selected plant, or in the middle.
pub fn nudge(east: Int, south: Int) {
  (width, length) = (open_plan.plot.width, open_plan.plot.length)
  start = @cursor else @selected_spot else snapped(Spot { x: width / 2, y: length / 2 })
  @pointer = Spot { x: (start.x + east).clamp(0, width), y: (start.y + south).clamp(0, length) }
}
