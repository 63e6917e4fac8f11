// The spacing's field, and what's planted by it.
import test_tabs { BrowserTab, css, wait }
import ./rules/example { example_plan }
import ./rules/plan { Plan }
import ./rules/plot { Plot }
import ./testing/driving { Hand, click_map, drag, enter, open_with, saved_plan, saved_spots, swipe }
import ./testing/plans { at, forest_plan }
import ./testing/reading { notices, planned_counts }

with test_tabs

const spacing = "Spacing (m)"
const spacing_rule = "A spacing is from 1 to 50 m, in tenths."
const harvest_rule = "A harvest year is a whole number from 2 to 20. Leave it empty for no harvest."

// Draws a row of cocoa along an empty plot, without leaving the spacing's field first.
fn after_row(typed: Str, hand: Hand) -> BrowserTab {
  tab = open_with(example_plan().emptied())
  tab.click("Plant cocoa")
  tab.type(spacing, typed)
  hand.drag(tab, at(10, 50), at(350, 50))
  tab
}

test "a spacing of 2.50 or 2,50 plants 14 trees from 1 m to 33.5 m" {
  set_time_limit(120s)
  tab = after_row(each("2.50", "2,50"), each(Hand.all))
  expect saved_spots(tab, :cocoa) == List.filled_by(14, i => at(10 + 25 * i, 50))
  expect notices(tab) == []
}

test "a spacing of 2.75, 60 or 1,000 plants no row, and a notice says what's allowed" {
  set_time_limit(120s)
  tab = after_row(each("2.75", "60", "1,000"), each(Hand.all))
  expect saved_spots(tab, :cocoa) == [] and notices(tab) == [spacing_rule]
}

test "a spacing that's turned down leaves C1 to C96, and a harvest year of 21 is told its range" {
  set_time_limit(120s)
  var plan = example_plan()
  plan.plot.fix_tags()
  tab = open_with(plan)
  tab.click("Plant cocoa")
  tab.type(spacing, "2.75")
  tab.click("Replace with a full grid")
  cocoa = saved_plan(tab).plot.plants.filter(plant => plant.is_cocoa())
  expect cocoa.filter_map(plant => plant.number).sorted() == List.filled_by(96, i => i + 1)

  tab.click("Select")
  click_map(tab, at(60, 60))
  enter(tab, "Harvest in year", "21")
  expect saved_plan(tab) == plan and notices(tab) == [harvest_rule, spacing_rule]
}

test "one plant needs no spacing" {
  tab = after_row("2.75", :mouse)
  click_map(tab, at(100, 100))
  expect saved_spots(tab, :cocoa) == [at(100, 100)]
}

type Planter = row(Hand) | key_row | clicked_fill | tapped_fill

const planters: List<Planter> = [:row(:finger), :row(:mouse), :key_row, :clicked_fill, :tapped_fill]

fn Planter.plant(self, tab: BrowserTab) {
  match self {
    :row(hand) => hand.drag(tab, at(30, 30), at(160, 30))
    :key_row => {
      tab.focus(css("#map"))
      for key in ["down", "space", "shift+right", "shift+right", "enter"] { tab.press(key) }
    }
    :clicked_fill => tab.double_click("Fill the plot")
    :tapped_fill => tab.tap("Fill the plot")
  }
}

test "planting goes by the spacing that's shown or plants nothing, however its field was left" {
  set_time_limit(120s)
  (tab, planter) = (open_with(Plan { plot: Plot(300, 200) }), each(planters))
  tab.click("Plant cocoa")
  for (typed, leaving) in [("2.75", ""), ("60", "enter"), ("", "tab"), ("wide", "Plant banana")] {
    tab.type(spacing, typed)
    match leaving {
      "" => {}
      "enter" | "tab" => tab.press(leaving)
      else => for tool in [leaving, "Plant cocoa"] { tab.click(tool) }
    }

    expect notices(tab) == if leaving.is_empty() { [] } else { [spacing_rule] }
    wait(10s)
    planter.plant(tab)
    expect saved_spots(tab, :cocoa) == [] and notices(tab) == [spacing_rule]
    expect tab.value(spacing) == typed
    wait(10s)
  }

  tab.type(spacing, "4,50")
  planter.plant(tab)
  spots = saved_spots(tab, :cocoa)
  expect spots[1].x - spots[0].x == 45
}

test "a spacing that makes no sense is turned down" {
  tab = open_with(Plan { plot: Plot(120, 120) })
  tab.click("Plant cocoa")
  typed = each("0", "wide", "")
  tab.type(spacing, typed)
  tab.click("Fill the plot")
  expect tab.value(spacing) == typed and saved_spots(tab, :cocoa) == []
}

test "a row that's drawn by finger has the spacing that was just typed" {
  tab = open_with(Plan { plot: Plot(300, 200) })
  tab.click("Plant cocoa")
  tab.type(spacing, "6")
  swipe(tab, at(30, 30), at(160, 30))
  expect saved_spots(tab, :cocoa) == [at(30, 30), at(90, 30), at(150, 30)]
}

test "planting goes by the spacing as it's typed, whether or not its field has been left" {
  set_time_limit(120s)
  tab = open_with(Plan { plot: Plot(300, 200) })
  tab.click("Plant cocoa")

  // 60 m is too far, so nothing is planted, not even at the 6 m that was typed on the way.
  (keys, step) = each(("12", some(120)), ("2.5", some(25)), ("60", none))
  tab.type(spacing, "")
  for key in keys.chars { tab.press("{key}") }
  expect tab.value(spacing) == keys

  each(Planter.row(:finger), :row(:mouse), :tapped_fill).plant(tab)
  spots = saved_spots(tab, :cocoa)
  expect if step is some(apart) { spots[1].x - spots[0].x == apart } else { spots == [] }
}

test "Ctrl+Z in the spacing's field takes back the row that a finger has drawn since" {
  tab = open_with(forest_plan())
  tab.click("Plant banana")
  tab.type(spacing, "2.5")
  if each(true, false) { tab.press("enter") }
  swipe(tab, at(30, 30), at(160, 30))
  expect saved_plan(tab) != forest_plan()
  tab.press("ctrl+z")
  expect saved_plan(tab) == forest_plan() and tab.value(spacing) == "2.5"
}

fn is_marked(tab: BrowserTab) -> Bool { tab.attribute(spacing, "aria-invalid") == "true" }

test "each species has its own spacing, even one that's turned down, until a reload" {
  set_time_limit(120s)
  tab = open_with(example_plan())
  tab.click("Plant cocoa")
  enter(tab, spacing, "2.75")
  tab.click("Plant gliricidia")
  expect tab.value(spacing) == "6.0" and not is_marked(tab)
  drag(tab, at(0, 0), at(360, 0))
  expect saved_spots(tab, :gliricidia)[2..] == List.filled_by(7, i => at(60 * i, 0))
  expect planned_counts(tab)[2] == "9"
  tab.click("Plant cocoa")
  expect tab.value(spacing) == "2.75" and is_marked(tab)
  tab.reload()
  tab.click("Plant cocoa")
  expect tab.value(spacing) == "3.0" and not is_marked(tab)
}

test "a spacing that's turned down gets one notice for each 3 s, however often it's tried" {
  tab = open_with(forest_plan())
  tab.click("Plant banana")
  enter(tab, spacing, "2.75")
  tab.click("Dismiss")
  wait(2s)
  tab.click("Fill the plot")
  expect notices(tab) == []
  wait(1.5s)
  tab.click("Fill the plot")
  expect notices(tab) == [spacing_rule]
}

test "the undo keys work on a spacing that's being typed, and then on the plan" {
  set_time_limit(120s)
  tab = open_with(forest_plan())
  for control in ["Plant banana", "Fill the plot"] { tab.click(control) }
  filled = saved_plan(tab)
  enter(tab, spacing, "4")
  for (keys, shown, plan) in [
    ("5", "45", filled),
    ("ctrl+z", "4", filled),
    ("ctrl+shift+z", "45", filled),
    ("ctrl+z", "4", filled),
    ("ctrl+z", "4", forest_plan()),
    ("ctrl+shift+z", "4", filled),
  ] {
    tab.press(keys)
    expect tab.value(spacing) == shown and saved_plan(tab) == plan
  }
}

test "a spacing that's being typed is still there after Escape has put its tool down" {
  tab = open_with(forest_plan())
  tab.click("Plant banana")
  tab.type(spacing, "4")
  tab.press("escape")
  expect not tab.is_visible(spacing)
  tab.click("Plant banana")
  expect tab.value(spacing) == "4"
}

test "a spacing that's typed back to what it was, after a finger's row, is shown and planted by" {
  tab = open_with(Plan { plot: Plot(300, 200) })
  tab.click("Plant cocoa")
  tab.type(spacing, "6")
  swipe(tab, at(30, 30), at(90, 30))
  tab.type(spacing, "3.0")
  drag(tab, at(30, 90), at(90, 90))
  expect saved_spots(tab, :cocoa)[2..] == [at(30, 90), at(60, 90), at(90, 90)]
  expect tab.value(spacing) == "3.0"
}
