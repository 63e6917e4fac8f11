import test_tabs { css, in_row, wait }
import ../rules/plant { Plant }
import ../rules/shade { Crown }
import ../testing/driving { enter, open_with, saved_plan, saved_spots, store_plan }
import ../testing/plans { at, small_plan }
import ../testing/reading { removal_years }

with test_tabs

test "a crown that grows faster lets the bananas go sooner" {
  tab = open_with(small_plan())
  tab.click("Crowns")
  enter(tab, in_row("Mahogany", "Full width (m)"), "20")
  enter(tab, in_row("Mahogany", "Years to grow"), "2")
  enter(tab, in_row("Mahogany", "Shade (%)"), "30")
  expect saved_plan(tab).crowns.get(:mahogany) == Crown { width: 20.0, years: 2, density: 30 }
  expect tab.is_visible("20 m wide in year 5")

  // The mahogany now gives C1 28%, which makes 67% with both bananas, and 51% with one.
  expect removal_years(tab) == ["3", "6"]
}

test "a figure that's out of range changes nothing" {
  tab = open_with(small_plan())
  tab.click("Crowns")
  enter(tab, in_row("Banana", "Years to grow"), "0")
  enter(tab, in_row("Banana", "Shade (%)"), "100")
  enter(tab, in_row("Banana", "Full width (m)"), "")
  tab.click("Plot")
  enter(tab, "West to east (m)", "101")
  expect saved_plan(tab) == small_plan()
}

test "a higher minimum holds a removal back, and Undo moves the slider back too" {
  tab = open_with(small_plan())
  tab.click("Targets")
  tab.type(in_row("Young cocoa", "Minimum"), "36")
  expect removal_years(tab) == ["6", "10"]
  expect tab.texts(css(".range"))[1] == "At least 36% shade, and at most 55%"
  tab.click("Undo")
  expect tab.value(in_row("Young cocoa", "Minimum")) == "30"
}

test "each stage's maximum applies to its own years" {
  tab = open_with(small_plan())
  tab.click("Targets")
  tab.type(in_row("Seedlings", "Maximum"), "80")
  tab.type(in_row("Young cocoa", "Maximum"), "60")
  tab.type(in_row("Bearing cocoa", "Maximum"), "45")
  tab.click("Field sheets")
  expect tab.has_text(
    css("#removals"),
    "35–80% from year 1, 30–60% from year 3, 20–45% from year 6",
  )
}

test "moving a stage's first year moves the end of the one before" {
  tab = open_with(small_plan())
  tab.click("Targets")
  tab.type(in_row("Young cocoa", "First year"), "2")
  tab.type(in_row("Bearing cocoa", "First year"), "4")
  expect tab.is_visible("Years 1 to 1")
  tab.click("This year")
  expect tab.texts(css("#aim")) == ["Bearing cocoa: aim for 20–40% shade."]
}

test "shrinking the plot says how many plants it drops" {
  tab = open_with(small_plan())
  tab.click("Plot")
  enter(tab, "West to east (m)", "20.5")
  expect tab.is_visible("2 plants fell outside the plot. You can undo that.")
  expect saved_spots(tab, :banana) == [at(40, 50), at(60, 50)]
  enter(tab, "North to south (m)", "40")
  expect tab.texts(css("#area")) == ["That's 0.08 hectares."]
}

test "typing one side doesn't shrink the other, which another tab has lengthened unheard" {
  var larger = small_plan()
  larger.plot.resize(400, 400)
  larger.plot.add(Plant { spot: at(350, 350), species: :banana, is_kept: true })
  tab = open_with(small_plan())
  tab.click("Plot")
  store_plan(tab, larger, is_heard: false)
  enter(tab, each("West to east (m)", "North to south (m)"), "50")
  expect saved_plan(tab).plot.plants == larger.plot.plants
}

test "moving a maximum doesn't lower the minimum, which another tab has raised unheard" {
  var stricter = small_plan()
  stricter.targets.bearing.minimum = 30
  tab = open_with(small_plan())
  tab.click("Targets")
  store_plan(tab, stricter, is_heard: false)
  tab.type(in_row("Bearing cocoa", "Maximum"), "45")
  expect saved_plan(tab).targets.bearing.minimum == 30
  expect tab.texts(css(".range"))[2] == "At least 30% shade, and at most 45%"
}

test "the keyboard finds out what a crown's shade figure means" {
  tab = open_with(small_plan())
  tab.click("Crowns")
  tab.press_in(in_row("Banana", "Years to grow"), "tab")
  wait(1s)
  expect tab.is_visible("The share of sunlight that one crown blocks, beside its trunk")
}
