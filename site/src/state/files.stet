// Starting over, and moving a plan between devices as a file.
import browser
import json
import widgets/dialog
import widgets/toasts
import ../rules/example { example_plan }
import ../rules/plan { Plan }
import ../rules/plot { Plot }
import ./calendar
import ./document
import ./editor

// The crowns and targets carry over, since the next plot is usually in the same district.
pub action start_empty() {
  skip if running

  empty = Plan {
    ..document.plan,
    name: "",
    grower: "",
    plot: Plot(document.plot.width, document.plot.length),
  }

  if not await replace_with(empty) { return }
  calendar.show(1)
  editor.choose(:plant(:cocoa))
}

pub action open_example() {
  skip if running

  _ = await replace_with(example_plan())
}

pub action open(file: File) {
  queue if running

  text = (await Files.read_text(file)) else ""
  if json.try_decode<Plan>(text) is some(plan) {
    _ = await replace_with(plan)
  } else {
    toasts.show("That file isn't a shade tree plan.", kind: :error)
  }
}

pub fn download() {
  name = if document.plan.name.is_blank() { "Shade tree plan" } else { document.plan.name }
  Files.download(File([json.encode(document.plan)], "{name}.json"))
}

// Asks first if there's work to lose, since Undo doesn't outlast a reload.
fn replace_with(next: Plan) -> Bool {
  document.catch_up()
  has_work = not document.plot.plants.is_empty() and document.plan != example_plan()
  detail = "This browser holds one plan at a time. To keep this one, save it to a file first."
  if has_work
      and not await dialog.confirm("Replace this plan?", detail: detail, accept: "Replace") {
    return false
  }

  document.change_freely(plan => plan = next)
  editor.choose(:select)
  true
}
