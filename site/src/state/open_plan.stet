// The plan that's open, which is kept in the browser, and what follows from it.
import storage
import extra/undo
import widgets/toasts
import ../rules/example { example_plan }
import ../rules/forecast { forecast }
import ../rules/plan { Plan }
import ../rules/plant { Plant }
import ../rules/plot { Plot }

var history = undo.History<Plan>.new(max_steps: 200)

// Once another tab has changed the plan, Undo would erase its work.
live saved = storage.slot("cocoa-shade-plan", example_plan(), on.outside_change: @history.clear())
pub live can_undo = @history.can_undo()
pub live can_redo = @history.can_redo()

pub live plan = @saved.value
pub live plot = @plan.plot
pub live cocoa = @plot.cocoa()
pub live seasons = forecast(@plan)
pub live tags = @plot.tags()

task report_damage {
  run while @saved.is_unreadable

  toasts.show(
    "The plan in this browser couldn't be read, so this is the example.",
    kind: :warning,
    duration: 0s,
  )
}

pub fn tag_of(plant: Plant) -> Text { @tags.get(plant.spot) else "" }

// A tab that was asleep may not have heard of another's changes.
pub fn catch_up() { @saved.read_again() }

// Makes a change as one step for Undo, and saves it. It has to leave the fixed tags as they are,
// and the kept trees too unless it has asked, which claims in app.stet prove of every caller.
pub fn change(make_change: fn(edit Plan)) {
  change_freely(plan => {
    before = copy plan.plot
    make_change(edit plan)
    note_edit(before, plan.plot)
  })
}

// The same, for a change by which the grower may unmark or move a kept tree, or renumber.
pub fn change_freely(make_change: fn(edit Plan)) {
  catch_up()
  var changed = copy @plan
  make_change(edit changed)
  if changed == @plan { return }
  @history.record(@plan)
  @saved.set(changed)
}

// This does nothing but show those claims the plot, before an edit and after it.
fn note_edit(_: Plot, _: Plot) {}

pub fn undo_change() {
  catch_up()
  var earlier = copy @plan
  if @history.undo(edit earlier) { @saved.set(earlier) }
}

pub fn redo_change() {
  catch_up()
  var later = copy @plan
  if @history.redo(edit later) { @saved.set(later) }
}
