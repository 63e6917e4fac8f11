// Undo and redo by keyboard, with the cursor in a field.
import test_tabs { BrowserTab, css }
import ./rules/example { example_plan }
import ./rules/plan { Plan }
import ./testing/driving { PlanFigure, enter, open_field, open_with, saved_plan }
import ./testing/plans { forest_plan }
import ./testing/reading { planned_counts }

with test_tabs

const side = "West to east (m)"

// The plot's width as its field shows it, and how many cocoa trees and bananas there are.
fn summary(tab: BrowserTab) -> (Text, List<Text>) {
  (tab.value(side), planned_counts(tab)[..2].list())
}

test "Ctrl+Z after shrinking brings back the plants with their tags, and Ctrl+Shift+Z redoes it" {
  set_time_limit(120s)
  var plan = example_plan()
  if each(false, true) { plan.plot.fix_tags() }
  tab = open_with(plan)
  tab.click("Plot")
  enter(tab, side, "20")
  expect saved_plan(tab).plot.plants.size == 98 and tab.is_focused(side)
  tab.press("ctrl+z")
  expect summary(tab) == ("36.0", ["96", "69"])
  tab.press("ctrl+shift+z")
  expect summary(tab) == ("20.0", ["56", "37"])
  tab.press("ctrl+z")
  tab.click("Field sheets")
  tab.reload()
  tab.click("Field sheets")
  expect saved_plan(tab).plot.plants.size == 173 and saved_plan(tab) == plan
  expect tab.texts(css("#order-total strong")) == ["193 plants in all,"]
}

fn fields_of_the_plan() -> List<(Text, Text)> {
  names: List<(Text, Text)> = [("Plot", "Plot name"), ("Plot", "Grower"), ("", "Name")]
  names + PlanFigure.all.map(figure => ("{figure.opener}", "{figure.label}"))
}

test "in every field, the keys step through the plans as they were, and the field shows each" {
  set_time_limit(120s)
  (tab, (opener, label)) = (open_with(forest_plan()), each(fields_of_the_plan()))
  field = open_field(tab, opener, label)
  var states = [(saved_plan(tab), tab.value(field))].list()
  for text in ["14", "12"] {
    enter(tab, field, text)
    states.push((saved_plan(tab), tab.value(field)))
  }

  // What's typed and not yet entered is undone first, and by itself.
  tab.press("5")
  for (keys, step) in [
    ("ctrl+z", 2), ("ctrl+z", 1), ("ctrl+z", 0), ("ctrl+z", 0), ("ctrl+shift+z", 1),
    ("meta+shift+z", 2), ("ctrl+shift+z", 2), ("meta+z", 1), ("ctrl+y", 1), ("tab", 1),
  ] {
    tab.press(keys)
    expect (saved_plan(tab), tab.value(field)) == states[step]
  }

  expect states[1].0 != states[0].0 and states[1].0 != states[2].0
}

test "what's still being typed is undone and redone in its field, and the plan is left alone" {
  tab = open_with(example_plan())
  tab.click("Plot")
  enter(tab, side, "20")
  shrunk = saved_plan(tab)
  tab.press("end")
  tab.press("backspace")
  tab.press("ctrl+z")
  expect tab.value(side) == "20.0" and saved_plan(tab) == shrunk
  tab.press("ctrl+shift+z")
  expect tab.value(side) == "20." and saved_plan(tab) == shrunk
}

test "Ctrl+Z changes no field behind a question" {
  tab = open_with(example_plan())
  tab.click("Plot")
  enter(tab, "Grower", "Kofi")
  enter(tab, side, "10")
  for _ in 0..3 { tab.press("ctrl+z") }
  tab.click("Cancel")
  expect (tab.value("Grower"), tab.value(side)) == ("Kofi", "36.0")
  expect saved_plan(tab) == Plan { ..example_plan(), grower: "Kofi" }
}
