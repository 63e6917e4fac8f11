// A warning about trees that would be bought only to be cut.
import ../rules/outlook { early_cuts }
import ../state/open_plan
import ../state/planting

pub view EarlyCuts() {
  count = early_cuts(open_plan.seasons).size
  when = if count == 1 { "the year it's planted" } else { "the year they're planted" }

  if count > 0 {
    <div class="alert warning">
      <p class="early-cuts">
        "{count.with_noun("tree")} would be cut in {when}. Consider planting fewer."
      </p>
      <button class="small" on.click={planting.leave_out_early_cuts()}>"Leave them out"</button>
    </div>
  }
}
