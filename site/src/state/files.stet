// Starting over, and moving a plan between devices as a file.
import browser
import json
import widgets/dialog
import widgets/toasts
import ../rules/example { example_plan }
import ../rules/plan { Plan }
import ./editor
import ./open_plan
import ./shown_year

pub action start_empty() {
  skip if running

  if not await replace_with(plan => plan.emptied()) { return }
  shown_year.show(1)
  editor.choose(:plant(:cocoa))
}

pub action open_example() {
  skip if running

  _ = await replace_with(_ => example_plan())
}

pub action open(file: File) {
  queue if running

  text = (await Files.read_text(file)) else ""
  if json.try_decode<Plan>(text) is some(plan) {
    _ = await replace_with(_ => plan)
  } else {
    toasts.show("That file isn't a shade tree plan.", kind: :error)
  }
}

pub fn download() {
  open_plan.catch_up()
  name = if open_plan.plan.name.is_blank() { "Shade tree plan" } else { open_plan.plan.name }
  Files.download(File([json.encode(open_plan.plan)], "{name}.json"))
}

// Asks first if there's work to lose, since Undo doesn't outlast a reload.
fn replace_with(next: fn(Plan) -> Plan) -> Bool {
  open_plan.catch_up()
  has_work =
    not [next(open_plan.plan), example_plan(), example_plan().emptied()].has(open_plan.plan)
  detail = "This browser holds one plan at a time. To keep this one, save it to a file first."
  if has_work
      and not await dialog.confirm("Replace this plan?", detail: detail, accept: "Replace") {
    return false
  }

  open_plan.change_freely(plan => plan = next(plan))
  editor.choose(:select)
  true
}
