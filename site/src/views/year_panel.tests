import test_tabs { css }
import ../rules/example { example_plan }
import ../rules/plan { Plan }
import ../rules/plot { Plot }
import ../testing/driving { open_with }
import ../testing/plans {
  at, busy_plan, old_banana_plan, old_tree, overplanted_plan, rising_targets, small_plan,
}
import ../testing/reading { listed_tags, removal_counts, removal_years, rows_in }

with test_tabs

test "a year's figures, its map and its chart agree with the plan as worked out by hand" {
  tab = open_with(small_plan())
  tab.type("Year", "1")
  tab.click("Year 5: 2 too little, 2 on target, 0 too much")
  expect tab.texts(css("#aim")) == ["Young cocoa: aim for 30–55% shade."]
  expect tab.texts(css(".verdicts strong")) == ["2", "2", "0"]
  expect tab.texts(css("#average")) == ["4 cocoa trees, averaging 17% after removals."]
  expect tab.texts(css("#proposal"))
    == ["Remove 1 tree. Cocoa with too much shade falls from 1 to 0."]
  expect listed_tags(tab) == ["B1"]
  expect rows_in(tab, "#census") == ["Banana 0 3 1 2", "Mahogany 0 1 0 1"]
  expect tab.attribute(css("#map .removal"), "transform") == "translate(40 50)"
  expect tab.count(css("#map .crown.banana")) == 2 and tab.count(css("#map .in_range")) == 2
  expect removal_years(tab) == ["5", "10"]
  expect removal_counts(tab) == ["1", "1"]
}

test "a year with several removals lists, counts and marks them all" {
  tab = open_with(busy_plan())
  tab.type("Year", "6")
  expect listed_tags(tab) == ["B1", "B4", "B7", "B10", "G1"]
  expect tab.texts(css("#proposal"))
    == ["Remove 5 trees. Cocoa with too much shade falls from 6 to 1."]
  expect removal_counts(tab) == ["1", "1", "5"]
  expect rows_in(tab, "#census") == ["Banana 0 11 6 5", "Gliricidia 0 3 1 2"]
  expect tab.count(css("#map .removal")) == 5 and tab.count(css("#map .stump")) == 2
  expect tab.count(css("#map .crown")) == 7 and tab.count(css("#map .kept")) == 3
  for (tag, x, y) in [("B1", 4, 5), ("B4", 26, 5), ("B7", 16, 15), ("B10", 16, 25), ("G1", 14, 5)] {
    expect tab.count(css(`#map .removal[transform="translate(` + "{x * 10} {y * 10}" + `)"]`)) == 1
    tab.click(tag)
    expect tab.texts(css(".inspector > small")) == ["{x} m east, {y} m south"]
  }

  tab.type("Year", "7")
  expect listed_tags(tab) == [] and tab.count(css("#map .stump")) == 7
}

test "cocoa that nothing can help yet is shown as having too much" {
  tab = open_with(small_plan())
  tab.type("Year", "9")
  expect tab.texts(css(".verdicts strong")) == ["2", "1", "1"]
  expect tab.attribute(css("#map .too_much"), "transform") == "translate(50 50)"
  expect tab.has_text(css("#proposal"), "still needed")
  tab.type("Year", "11")
  expect tab.texts(css("#proposal")) == ["None. No cocoa has too much shade."]
  expect rows_in(tab, "#census") == ["Banana 0 3 2 1", "Mahogany 0 1 0 1"]
}

test "a tree is proposed for a trace of shade, and the panel says that it isn't enough" {
  var plot = Plot(200, 200)
  plot.add_all(:cocoa, [at(100, 100)])
  plot.add(old_tree(:other, at(80, 100), 10.0))
  plot.add(old_tree(:banana, at(130, 110), 4.5))
  tab = open_with(Plan { plot })
  tab.type("Year", "6")
  expect listed_tags(tab) == ["B1"]
  expect tab.texts(css("#average, #proposal")) == [
    "1 cocoa tree, averaging 47% after removals.",
    "Remove 1 tree. That eases the shade, though not yet enough.",
  ]
}

test "each bar of the chart is judged by its own year's target" {
  tab = open_with(small_plan())
  expect tab.is_visible("Year 1: 3 too little, 1 on target, 0 too much")
  expect tab.bounding_box(css(".year:first-child .too_little")).height == 30.0
  expect tab.bounding_box(css(".year:first-child .in_range")).height == 10.0
}

test "old trees are counted apart from those planted" {
  var plan = old_banana_plan()
  plan.plot.add(old_tree(:other, at(0, 0), 1.0))
  tab = open_with(plan)
  tab.type("Year", "3")
  expect tab.texts(css("#census thead tr")) == ["Tree Old Planted Removed Standing"]
  expect rows_in(tab, "#census") == ["Banana 1 3 2 2", "Other 1 0 0 1"]
}

test "the count's five columns fit its panel" {
  tab = open_with(example_plan())
  (table, panel) = (tab.bounding_box(css("#census table")), tab.bounding_box(css("#census")))
  expect table.width <= panel.width
}

test "an empty plot says what to do" {
  tab = open_with(Plan { plot: Plot(100, 100) })
  expect tab.has_text(css("aside"), "There's no cocoa yet.")
  expect tab.is_visible("None are planted yet.")
}

test "a tree that's cut in year 1 is still ordered, and both the order and that year say so" {
  warning = "1 tree would be cut in the year it's planted. Consider planting fewer."
  tab = open_with(overplanted_plan())
  tab.type("Year", "1")
  expect listed_tags(tab) == ["B1"] and tab.has_text(css("aside"), warning)
  tab.click("Field sheets")
  expect rows_in(tab, "#order") == ["Cocoa seedlings 1 1 2", "Banana suckers 4 1 5"]
  expect tab.has_text(css("#order"), warning)
}

test "the warning counts only year 1's removals, is in no other year's panel, and is printed" {
  set_time_limit(120s)
  warning = "7 trees would be cut in the year they're planted. Consider planting fewer."
  tab = open_with(Plan { ..example_plan(), targets: rising_targets() })
  tab.type("Year", "1")
  expect tab.texts(css(".early-cuts")) == [warning]
  tab.type("Year", "2")
  expect tab.count(css(".tag")) == 2 and tab.count(css(".early-cuts")) == 0
  tab.click("Field sheets")
  tab.set_printing(true)
  expect tab.texts(css("#order .early-cuts")) == [warning]
}

test "the example cuts nothing in year 1, and has no such warning" {
  tab = open_with(example_plan())
  tab.type("Year", "1")
  expect tab.count(css(".early-cuts")) == 0
  tab.click("Field sheets")
  expect tab.count(css(".early-cuts")) == 0
}
