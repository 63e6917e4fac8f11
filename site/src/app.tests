import test_tabs { BrowserTab, css, open_tab, wait }
import ./rules/layout { fill }
import ./rules/plan { Plan }
import ./rules/plot { Plot }
import ./rules/targets { Target }
import ./testing/driving { click_map, drag, enter, open_with, saved_plan }
import ./testing/plans { at, small_plan }
import ./testing/reading {
  calendar_for, listed_tags, planned_counts, removal_total, rows_in, whole_calendar,
}

with test_tabs

test "the example in README.md runs as shown" {
  set_time_limit(120s)
  tab = open_tab("/")
  expect tab.value("Year") == "5" and planned_counts(tab) == ["96", "69", "2", "3", "3"]
  expect tab.is_visible("Remove 2 trees. Cocoa with too much shade falls from 12 to 10.")
  expect listed_tags(tab) == ["B2", "B10"] and removal_total(tab) == 64

  tab.click("B2")
  tab.click("Keep this tree")
  expect listed_tags(tab) == ["B10", "B12"] and removal_total(tab) == 63

  tab.click("Print")
  wait(1s)
  expect tab.texts(css("#order header p")) == ["Example plot · 36 m × 24 m (0.09 ha)"]
  expect tab.has_text(css("#order-total"), "193 plants in all, for 173 stakes.")
  expect calendar_for(tab, 5)[0] == "Year 5: remove 2 trees, with 53 left standing"
  expect tab.is_visible("Never remove: B2, B62, B63, B64")
}

test "the slider spreads the crowns" {
  tab = open_tab("/")

  // A mahogany takes 12 years to reach 15 m, and its outline is drawn 10 m wide.
  tab.type("Year", "4")
  expect tab.count(css(`.crown.mahogany[transform="scale(0.5)"]`)) == 3
  tab.type("Year", "20")
  expect tab.count(css(`.crown.mahogany[transform="scale(1.5)"]`)) == 3
}

test "Play runs to the last year, starts over from there, and gives way to the slider" {
  tab = open_tab("/")
  tab.click("Play the years")
  wait(20s)
  expect tab.value("Year") == "20"
  tab.click("Play the years")
  wait(1s)
  expect tab.value("Year") == "2" and tab.is_visible("Pause")
  tab.type("Year", "9")
  wait(5s)
  expect tab.value("Year") == "9" and not tab.is_visible("Pause")
}

test "both screens fit a phone" {
  tab = open_tab("/")
  tab.resize(360, 740)
  for control in [
    "Plant gliricidia", "Already standing", "Crowns", "Targets", "Plot", "Field sheets",
  ] {
    tab.click(control)
    expect not tab.overflows_horizontally(css("html"))
  }
}

test "every tooltip is on a control, where the focus can show it" {
  tab = open_with(small_plan())
  for place in ["B1", "Plant banana", "Crowns", "Targets", "Plot", "Field sheets"] {
    tab.click(place)
    expect tab.count(css("[data-tip]")) == tab.count(css(":is(button, input, select)[data-tip]"))
  }
}

test "random use never breaks the page" {
  set_time_limit(120s)
  open_tab("/").run_random_steps(80)
}

test "a full hectare can be planned and ordered" {
  set_time_limit(120s)
  var plot = Plot(1000, 1000)
  fill(edit plot, :cocoa, 3.0)
  fill(edit plot, :terminalia, 12.0)
  tab = open_with(Plan { plot })
  tab.click("Plant banana")
  tab.click("Fill the plot")
  tab.type("Year", "6")
  tab.click("Keep")
  click_map(tab, plot.shade_trees()[0].spot)
  expect tab.count(css("#map .kept")) == 1

  // There are 33 rows of 33 cocoa trees, and as many gaps, of which 8 × 8 have timber.
  expect planned_counts(tab) == ["1,089", "1,025", "0", "64", "0"]
  tab.click("Field sheets")
  expect tab.texts(css("#order td strong")) == ["1,198", "1,128", "71"]
}

// The words on the page that are four or more digits. A tag isn't one, since it has a letter.
fn bare_thousands(tab: BrowserTab) -> List<Text> {
  tab.texts(css("main"))[0]
    .words()
    .list()
    .map(word => word.replace(".", ""))
    .filter(word => word.size > 3 and word.to_int() is not none)
}

test "every count of a thousand or more has its comma" {
  set_time_limit(120s)
  var plan = Plan { plot: Plot(1000, 1000), spare_percent: 100 }
  fill(edit plan.plot, :cocoa, 3.0)
  fill(edit plan.plot, :banana, 3.0)
  plan.targets.young = Target { minimum: 0, maximum: 0 }
  plan.targets.bearing = plan.targets.young
  tab = open_with(plan)
  tab.type("Year", "3")
  expect tab.texts(css("#proposal"))
    == ["Remove 1,089 trees. Cocoa with too much shade falls from 1,089 to 0."]
  expect rows_in(tab, "#census") == ["Banana 0 1,089 1,089 0"]
  expect tab.is_visible("Year 3: 0 too little, 1,089 on target, 0 too much")
  expect bare_thousands(tab) == []
  tab.click("Field sheets")
  expect rows_in(tab, "#order")[0] == "Cocoa seedlings 1,089 1,089 2,178"
  expect bare_thousands(tab) == []
}

test "a kept tree is still kept, and not proposed, after any other edit and a reload" {
  set_time_limit(120s)
  tab = open_with(small_plan())
  tab.click("B1")
  tab.click("Keep this tree")
  edits = [
    ("Plot", "West to east (m)", "25"),
    ("Plot", "North to south (m)", "40"),
    ("Plot", "Grower", "Kofi"),
    ("Field sheets", "Spares for plants that die (%)", "20"),
  ]
  for (place, field, text) in edits {
    tab.click(place)
    enter(tab, field, text)
  }

  for control in ["Plan", "Plant cocoa", "Replace with a full grid", "Undo", "Redo", "Undo"] {
    tab.click(control)
  }

  drag(tab, at(100, 300), at(160, 300))
  tab.click("Select")
  drag(tab, at(40, 50), at(50, 40))
  tab.click("Erase")
  click_map(tab, at(210, 50))
  tab.reload()
  expect saved_plan(tab).plot.shade_trees().map(tree => (tree.spot, tree.is_kept))
    == [(at(60, 50), false), (at(50, 90), false), (at(50, 40), true)]
  tab.click("Field sheets")
  expect tab.is_visible("Never remove: B1")
  expect whole_calendar(tab)
    == ["Year 5: remove 1 tree, with 2 left standing", "5 m Banana 6 m B2 1"]
}
