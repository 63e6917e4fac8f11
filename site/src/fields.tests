// What the fields take, and what they say of anything else.
import test_tabs { BrowserTab, css, wait }
import ./rules/example { example_plan }
import ./rules/plan { Plan }
import ./rules/plot { Plot }
import ./testing/driving {
  PlanFigure, click_map, drag, enter, open_field, open_with, saved_plan, saved_spots, swipe,
}
import ./testing/plans { at, forest_plan }
import ./testing/reading { notices }

with test_tabs

const spacing = "Spacing (m)"
const spacing_rule = "A spacing is from 1 to 50 m, in tenths."
const harvest_rule = "A harvest year is a whole number from 2 to 20. Leave it empty for no harvest."

// Draws a row of cocoa along an empty plot, without leaving the spacing's field first.
fn after_row(typed: Str, is_finger: Bool) -> BrowserTab {
  tab = open_with(example_plan().emptied())
  tab.click("Plant cocoa")
  tab.type(spacing, typed)
  if is_finger { swipe(tab, at(10, 50), at(350, 50)) } else { drag(tab, at(10, 50), at(350, 50)) }
  tab
}

test "a spacing of 2.50 or 2,50 plants 14 trees from 1 m to 33.5 m" {
  set_time_limit(120s)
  tab = after_row(each("2.50", "2,50"), each(true, false))
  expect saved_spots(tab, :cocoa) == List.filled_by(14, i => at(10 + 25 * i, 50))
  expect notices(tab) == []
}

test "a spacing of 2.75, 60 or 1,000 plants no row, and a notice says what's allowed" {
  set_time_limit(120s)
  tab = after_row(each("2.75", "60", "1,000"), each(true, false))
  expect saved_spots(tab, :cocoa) == [] and notices(tab) == [spacing_rule]
}

test "a spacing that's turned down leaves C1 to C96, and a harvest year of 21 is told its range" {
  set_time_limit(120s)
  var plan = example_plan()
  plan.plot.fix_tags()
  tab = open_with(plan)
  tab.click("Plant cocoa")
  tab.type(spacing, "2.75")
  tab.click("Replace with a full grid")
  cocoa = saved_plan(tab).plot.plants.filter(plant => plant.is_cocoa())
  expect cocoa.filter_map(plant => plant.number).sorted() == List.filled_by(96, i => i + 1)

  tab.click("Select")
  click_map(tab, at(60, 60))
  enter(tab, "Harvest in year", "21")
  expect saved_plan(tab) == plan and notices(tab) == [harvest_rule, spacing_rule]
}

test "one plant needs no spacing" {
  tab = after_row("2.75", false)
  click_map(tab, at(100, 100))
  expect saved_spots(tab, :cocoa) == [at(100, 100)]
}

type Planter = finger_row | mouse_row | key_row | clicked_fill | tapped_fill

fn Planter.plant(self, tab: BrowserTab) {
  match self {
    :finger_row => swipe(tab, at(30, 30), at(160, 30))
    :mouse_row => drag(tab, at(30, 30), at(160, 30))
    :key_row => {
      tab.focus(css("#map"))
      for key in ["down", "space", "shift+right", "shift+right", "enter"] { tab.press(key) }
    }
    :clicked_fill => tab.double_click("Fill the plot")
    :tapped_fill => tab.tap("Fill the plot")
  }
}

test "planting goes by the spacing that's shown or plants nothing, however its field was left" {
  set_time_limit(120s)
  (tab, planter) = (open_with(Plan { plot: Plot(300, 200) }), each(Planter.all))
  tab.click("Plant cocoa")
  for (typed, leaving) in [("2.75", ""), ("60", "enter"), ("", "tab"), ("wide", "Plant banana")] {
    tab.type(spacing, typed)
    match leaving {
      "" => {}
      "enter" | "tab" => tab.press(leaving)
      else => for tool in [leaving, "Plant cocoa"] { tab.click(tool) }
    }

    expect notices(tab) == if leaving.is_empty() { [] } else { [spacing_rule] }
    wait(10s)
    planter.plant(tab)
    expect saved_spots(tab, :cocoa) == [] and notices(tab) == [spacing_rule]
    expect tab.value(spacing) == typed
    wait(10s)
  }

  tab.type(spacing, "4,50")
  planter.plant(tab)
  spots = saved_spots(tab, :cocoa)
  expect spots[1].x - spots[0].x == 45
}

test "each field takes all of its range, and gives that range when it turns anything down" {
  set_time_limit(120s)
  (tab, field) = (open_with(forest_plan()), each(PlanFigure.all))
  (target, is_length) = (open_field(tab, field.opener, field.label), field.label.ends_with("(m)"))
  shown = tab.value(target)
  for text in ["{field.least - 1}", "{field.most + 1}", "12.75", "12.500", "1,000", "wide"] {
    enter(tab, target, text)
    expect saved_plan(tab) == forest_plan() and tab.value(target) == shown
    [notice] = notices(tab) else panic("there should be one notice")
    expect notice.contains("from {field.least} to {field.most}")
    expect notice.contains(if is_length { " m, in tenths" } else { "a whole number" })
    tab.click("Dismiss")
  }

  for number in [field.most, field.least] {
    earlier = saved_plan(tab)
    enter(tab, target, if is_length { "{number},00" } else { " {number} " })
    expect saved_plan(tab) != earlier and tab.value(target).to_float() == F64(number)
  }
}
