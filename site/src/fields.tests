// What the fields take, and what they say of anything else.
import test_tabs { in_row, open_blank_tab }
import ./testing/driving {
  PlanFigure, drag, enter, open_field, open_with, saved_plan, saved_spots, visit_with,
}
import ./testing/plans { at, forest_plan, small_plan }
import ./testing/reading { notices }

with test_tabs

test "each field takes all of its range, and gives that range when it turns anything down" {
  set_time_limit(120s)
  (tab, field) = (open_with(forest_plan()), each(PlanFigure.all))
  (target, is_length) = (open_field(tab, field.opener, field.label), field.label.ends_with("(m)"))
  shown = tab.value(target)
  for text in ["{field.least - 1}", "{field.most + 1}", "12.75", "12.500", "1,000", "wide"] {
    enter(tab, target, text)
    expect saved_plan(tab) == forest_plan() and tab.value(target) == shown
    [notice] = notices(tab) else panic("there should be one notice")
    expect notice.contains("from {field.least} to {field.most}")
    expect notice.contains(if is_length { " m, in tenths" } else { "a whole number" })
    tab.click("Dismiss")
  }

  for number in [field.most, field.least] {
    earlier = saved_plan(tab)
    enter(tab, target, if is_length { "{number},00" } else { " {number} " })
    expect saved_plan(tab) != earlier and tab.value(target).to_float() == F64(number)
  }
}

test "every length takes a decimal comma or a point, whatever the browser's language" {
  set_time_limit(120s)
  (tab, mark) = (open_blank_tab(), each(",", "."))
  tab.set_language(each("en", "de"))
  visit_with(tab, small_plan())
  tab.click("Crowns")
  enter(tab, in_row("Banana", "Full width (m)"), "5{mark}5")
  tab.click("Plot")
  enter(tab, "West to east (m)", "30{mark}5")
  enter(tab, "North to south (m)", "21{mark}5")
  tab.click("Plant gliricidia")
  tab.type("Spacing (m)", "2{mark}5")
  drag(tab, at(100, 20), at(130, 20))

  plan = saved_plan(tab)
  expect plan.crowns.get(:banana).width == 5.5 and (plan.plot.width, plan.plot.length) == (305, 215)
  expect saved_spots(tab, :gliricidia) == [at(100, 20), at(125, 20)]
  expect notices(tab) == []
}
