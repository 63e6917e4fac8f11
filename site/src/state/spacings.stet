// The spacing that each species is planted at. It isn't part of the plan, and isn't saved.
import widgets/toasts
import ../rules/figures
import ../rules/layout { Spacing, usual_spacing }
import ../rules/species { Plantable }

// One try at planting can be refused several times: as the mouse leaves the field, and again for
// each click that follows. Refusals that come this soon after a notice share it.
const time_between_notices = 3s

// What's in each species' field, even if it's turned down, so that no other spacing can stand in
// for it.
var texts = Map<Plantable, Text>()
var last_notice: MonotonicTime? = none

pub fn text_of(species: Plantable) -> Text { @texts.get(species) else "{usual_spacing(species)}" }

pub fn type(species: Plantable, text: Str) { @texts[species] = text }

// It's none while the field's text is turned down.
pub fn of(species: Plantable) -> Spacing? { figures.spacing.read(text_of(species)) }

pub fn refuse() {
  now = Clock.monotonic()
  if @last_notice is some(then) and now - then < time_between_notices { return }
  @last_notice = now
  toasts.show(figures.spacing.rule, kind: :warning, duration: 8s)
}
