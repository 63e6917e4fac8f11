// Changes to what's planted. Each tells the person about anything that it couldn't do.
import widgets/toasts
import ../rules/ground { Spot }
import ../rules/layout { Spacing, usual_spacing }
import ../rules/species { Species }
import ./document

const room_rule = "Each plant needs 1 m to itself."

var spacings = Map<Species, Spacing>()

pub fn spacing_of(species: Species) -> Spacing {
  @spacings.get(species) else usual_spacing(species)
}

pub fn set_spacing(species: Species, spacing: Spacing) { @spacings[species] = spacing }

pub fn plant(species: Species, spots: [Spot]) {
  var skipped = 0
  document.change(plan => skipped = plan.plot.add_all(species, spots))
  report_skipped(skipped)
}

pub fn fill(species: Species) {
  spacing = spacing_of(species)
  var skipped = 0
  document.change(plan => skipped = layout.fill(edit plan.plot, species, spacing))
  report_skipped(skipped)
}

pub fn clear(species: Species) { document.change(plan => plan.plot.erase_species(species)) }

fn report_skipped(count: Int) {
  if count > 0 {
    toasts.show("{count.with_noun("spot")} had no room. {room_rule}")
  }
}
