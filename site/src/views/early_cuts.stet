// A warning about trees that would be bought only to be cut.
import ../state/document

pub view EarlyCuts() {
  count = document.seasons[0].removed.size
  when = if count == 1 { "the year it's planted" } else { "the year they're planted" }

  if count > 0 {
    <p class="alert warning early-cuts">
      "{count.with_noun("tree")} would be cut in {when}. Consider planting fewer."
    </p>
  }
}
