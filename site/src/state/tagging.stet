// Fixing the tags before staking, and letting them be counted afresh.
import widgets/dialog
import ./open_plan

pub fn fix() { open_plan.change(plan => plan.plot.fix_tags()) }

pub action renumber() {
  skip if running

  detail = "Stakes that are already in the field will no longer match the sheets. "
    + "The plan will be a draft again, with its tags counted from the northwest corner."
  if await dialog.confirm(
    "Renumber the tags?",
    detail: detail,
    accept: "Renumber",
    is_destructive: true,
  ) {
    open_plan.change_freely(plan => plan.plot.release_tags())
  }
}
