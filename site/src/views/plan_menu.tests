import json
import test_tabs { css, in_row, open_blank_tab, open_tab }
import ../rules/example { example_plan }
import ../rules/plan { Plan }
import ../rules/plot { Plot }
import ../testing/driving {
  choose, enter, open_file, open_with, saved_plan, storage_key, store_plan,
}
import ../testing/plans { at, small_plan }

with test_tabs

test "a plan that's saved to a file opens on another device" {
  var plan = small_plan()
  plan.plot.set_kept(at(40, 50), true)
  laptop = open_with(plan)
  choose(laptop, "Save to a file")
  file = laptop.downloads()[0]
  expect file.name == "River field.json"
  phone = open_tab("/", browser: "phone")
  open_file(phone, file.body)
  expect saved_plan(phone) == plan
}

test "work that the browser had no room for can still be saved to a file" {
  tab = open_with(small_plan())
  tab.set_storage_full(true)
  tab.click("Plot")
  enter(tab, "Plot name", "The field by the river")
  expect tab.is_visible("Your changes couldn't be saved on this device.")
  choose(tab, "Save to a file")
  expect saved_plan(tab) == small_plan()
  expect json.decode<Plan>(tab.downloads()[0].text()).name == "The field by the river"
}

test "a file that's damaged, or breaks the plot's rules, is refused" {
  set_time_limit(120s)
  text = json.encode(small_plan())
  tab = open_with(small_plan())
  open_file(
    tab,
    each(
      "a shopping list",
      text.replace(`"x":40`, `"x":49`),
      text.replace(`"x":40`, `"x":900`),
      text.replace(`"mahogany"`, `"other"`),
      text.replace(`"cocoa"`, `"cocoa","today":{"width":3.0}`),
    ),
  )
  expect tab.is_visible("That file isn't a shade tree plan.") and saved_plan(tab) == small_plan()
}

test "starting over asks first, hands over the cocoa tool, and can be undone by keyboard" {
  tab = open_with(small_plan())
  choose(tab, "Load the example")
  tab.click("Cancel")
  expect saved_plan(tab) == small_plan()
  choose(tab, "Start an empty plot")
  tab.click("Replace")
  expect saved_plan(tab).plot.plants == [] and tab.is_visible("Fill the plot")
  tab.press("ctrl+z")
  expect saved_plan(tab) == small_plan()
}

test "starting over asks first, even if this tab hadn't heard of the work that would go" {
  tab = open_tab("/")
  store_plan(tab, small_plan(), is_heard: false)
  choose(tab, each("Load the example", "Start an empty plot"))
  tab.click("Cancel")
  expect saved_plan(tab) == small_plan()
}

test "loading the example asks first, if crowns have been corrected but nothing is planted" {
  tab = open_tab("/")
  choose(tab, "Start an empty plot")
  tab.click("Crowns")
  enter(tab, in_row("Banana", "Full width (m)"), "6")
  choose(tab, "Load the example")
  expect saved_plan(tab).crowns.get(:banana).width == 6.0 and tab.is_visible("Replace this plan?")
}

type Part = name | grower | size | plants | crowns | targets | spares | tags

fn work_on(edit plan: Plan, part: Part) {
  match part {
    :name => plan.name = "Hill field"
    :grower => plan.grower = "Kofi"
    :size => plan.plot.resize(500, 400)
    :plants => plan.plot.add_all(:banana, [at(0, 0)])
    :crowns => plan.crowns.edited[:gliricidia] = plan.crowns.get(:banana)
    :targets => plan.targets.bearing_from = 9
    :spares => plan.spare_percent = 25
    :tags => plan.plot.fix_tags()
  }
}

fn unplanted() -> Plan {
  Plan { plot: Plot(example_plan().plot.width, example_plan().plot.length) }
}

test "no work on any part of a plan is replaced without a yes" {
  set_time_limit(120s)
  var plan = unplanted()
  work_on(edit plan, each(Part.all))
  tab = open_with(plan)
  if each(true, false) {
    choose(tab, "Load the example")
  } else {
    open_file(tab, json.encode(small_plan()))
  }

  expect saved_plan(tab) == plan
  tab.click("Replace")
  expect saved_plan(tab) != plan
}

test "a plan that has no work in it is replaced without a question" {
  tab = open_with(each(example_plan(), unplanted()))
  open_file(tab, json.encode(small_plan()))
  expect saved_plan(tab) == small_plan()
}

test "an empty plot keeps the last one's targets, but not its grower" {
  var plan = small_plan()
  plan.targets.bearing_from = 9
  tab = open_with(plan)
  choose(tab, "Start an empty plot")
  tab.click("Replace")
  expect saved_plan(tab).targets == plan.targets and saved_plan(tab).grower == ""
}

test "an empty plot opens at year 1, with the last one's size and spares, but not its name" {
  set_time_limit(120s)
  tab = open_with(example_plan())
  tab.click("Field sheets")
  enter(tab, "Spares for plants that die (%)", "25")
  choose(tab, "Start an empty plot")
  for control in ["Replace", "Plan"] { tab.click(control) }
  expect tab.value("Year") == "1"
  for control in ["Fill the plot", "Field sheets"] { tab.click(control) }
  expect tab.texts(css("#order header p, #order-total")) == [
    "36 m × 24 m (0.09 ha)",
    "120 plants in all, for 96 stakes. Spares are 25% of each kind, rounded up.",
  ]
  choose(tab, "Save to a file")
  expect tab.downloads()[0].name == "Shade tree plan.json"
}

test "a saved plan that can't be read is reported" {
  tab = open_blank_tab()
  tab.store(:local, storage_key, "damaged")
  tab.visit("/")
  expect tab.is_visible("The plan in this browser couldn't be read, so this is the example.")
}
