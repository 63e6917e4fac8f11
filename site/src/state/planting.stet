// Changes to what's planted. Each tells the person about anything that it couldn't do.
import widgets/toasts
import ../rules/ground { Area, Spot }
import ../rules/layout { Spacing, usual_spacing }
import ../rules/plot { Side }
import ../rules/species { Species }
import ./document

const room_rule = "Each plant needs 1 m to itself."

var spacings = Map<Species, Spacing>()

pub fn spacing_of(species: Species) -> Spacing {
  @spacings.get(species) else usual_spacing(species)
}

pub fn set_spacing(species: Species, spacing: Spacing) { @spacings[species] = spacing }

pub fn plant(species: Species, spots: [Spot]) {
  var skipped = 0
  document.change(plan => skipped = plan.plot.add_all(species, spots))
  report_skipped(skipped)
}

pub fn fill(species: Species) {
  spacing = spacing_of(species)
  var skipped = 0
  document.change(plan => skipped = layout.fill(edit plan.plot, species, spacing))
  report_skipped(skipped)
}

pub fn clear(species: Species) { document.change(plan => plan.plot.erase_species(species)) }

pub fn erase(area: Area) { document.change(plan => plan.plot.erase(area)) }

pub fn set_kept(spot: Spot, is_kept: Bool) {
  document.change_freely(plan => plan.plot.set_kept(spot, is_kept))
}

// Returns whether the plant is now at `to`.
pub fn move(from: Spot, to: Spot) -> Bool {
  if from == to { return true }
  var has_moved = false
  document.change_freely(plan => has_moved = plan.plot.move(from, to))
  if not has_moved { toasts.show("There's no room there. {room_rule}") }
  has_moved
}

// A side that's left out stays as it's saved, which may not be as this tab last drew it.
pub fn resize(width: Side? = none, length: Side? = none) {
  var dropped = 0
  document.change(plan => {
    count = plan.plot.plants.size
    plan.plot.resize(width else plan.plot.width, length else plan.plot.length)
    dropped = count - plan.plot.plants.size
  })

  if dropped > 0 {
    toasts.show("{dropped.with_noun("plant")} fell outside the plot. You can undo that.")
  }
}

fn report_skipped(count: Int) {
  if count > 0 {
    toasts.show("{count.with_noun("spot")} had no room. {room_rule}")
  }
}
