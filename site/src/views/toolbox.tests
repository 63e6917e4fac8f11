import test_tabs { css, open_tab }
import ../rules/plan { Plan }
import ../rules/plot { Plot }
import ../testing/driving { open_with, saved_plan, saved_spots, store_plan }
import ../testing/plans { at, small_plan }
import ../testing/reading { planned_counts }

with test_tabs

test "filling again replaces the grid, and the plan outlasts a reload" {
  tab = open_with(Plan { plot: Plot(120, 120) })
  tab.click("Plant cocoa")
  tab.click("Fill the plot")
  expect planned_counts(tab) == ["16", "0", "0", "0", "0"]
  tab.type("Spacing (m)", "6")
  tab.click("Replace with a full grid")
  tab.reload()
  expect planned_counts(tab) == ["4", "0", "0", "0", "0"]
  expect saved_spots(tab, :cocoa) == [at(30, 30), at(90, 30), at(30, 90), at(90, 90)]
}

test "clearing a species spares its kept trees, and can be undone and redone" {
  var plan = small_plan()
  plan.plot.set_kept(at(60, 50), true)
  tab = open_with(plan)
  tab.click("Plant banana")
  tab.click("Clear banana")
  expect saved_spots(tab, :banana) == [at(60, 50)]
  tab.click("Undo")
  expect saved_plan(tab) == plan and tab.is_disabled("Undo")
  tab.click("Redo")
  expect saved_spots(tab, :banana) == [at(60, 50)] and tab.is_disabled("Redo")
}

test "two tabs share the plan, and one can't undo the other's work" {
  first = open_with(small_plan())
  second = open_tab("/")
  first.click("Plant banana")
  second.click("Plant mahogany")
  first.click("Clear banana")
  second.click("Clear mahogany")
  expect first.texts(css(".count")) == ["4", "0", "0", "0", "0"] and first.is_disabled("Undo")
}

test "a tab that missed another's change builds on it" {
  tab = open_with(Plan { plot: Plot(120, 120) })
  tab.click("Plant terminalia")
  store_plan(tab, small_plan(), is_heard: false)
  tab.click("Fill the plot")
  expect planned_counts(tab) == ["4", "3", "0", "2", "1"]
}

test "Undo doesn't erase a change that this tab missed" {
  tab = open_with(Plan { plot: Plot(120, 120) })
  tab.click("Plant cocoa")
  tab.click("Fill the plot")
  store_plan(tab, small_plan(), is_heard: false)
  tab.click("Undo")
  expect saved_plan(tab) == small_plan()
}
