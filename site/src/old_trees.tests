// Trees that are already standing, from the map to the sheets.
import json
import test_tabs { BrowserTab, css, in_row, wait }
import ./helpers {
  at, click_map, enter, old_mahogany_plan, old_tree, open_with, saved_plan, small_plan, storage_key,
  swipe,
}
import ./rules/example { example_plan }
import ./rules/plot { OldTree }

with test_tabs

const old_switch = "It's already standing"

test "the example's terminalias are switched to old, and back" {
  set_time_limit(120s)
  (tab, spots) = (open_with(example_plan()), [at(60, 60), at(300, 60), at(180, 180)])
  tab.type("Year", "1")
  for i, spot in spots {
    click_map(tab, spot)
    tab.click(old_switch)
    expect tab.texts(css(".inspector h3, #year-width"))
      == ["Terminalia T{i + 1}", "16 m wide in year 1"]
  }

  expect tab.texts(css(".verdicts strong")) == ["2", "94", "0"]
  expect tab.texts(css("#census tbody tr")).has("Terminalia 3 0 0 3")
  expect tab.texts(css(".year:has(.cuts:not(:empty)) .numeral")) == ["3", "6", "7", "10", "11"]
  expect tab.texts(css(".cuts:not(:empty)")) == ["32", "18", "2", "1", "11"]
  tab.click("Field sheets")
  expect tab.has_text(css("#order-total"), "189 plants in all, for 170 stakes.")
  expect not tab.has_text(css("#order"), "Terminalia")
  expect not tab.has_text(css("#staking > .compact"), "Terminalia")
  expect tab.has_text(css("#old-trees"), "Terminalia")

  tab.click("Plan")
  for spot in spots {
    click_map(tab, spot)
    tab.click(old_switch)
  }

  expect saved_plan(tab) == example_plan()
}

fn widths_in(tab: BrowserTab, years: [Int]) -> List<Text> {
  var widths = List<Text>()
  for year in years {
    tab.type("Year", "{year}")
    widths.push(tab.texts(css("#year-width"))[0].replace(" m wide in year {year}", ""))
  }

  widths
}

test "an old tree's panel gives each year's width, and takes its width today" {
  set_time_limit(120s)
  tab = open_with(old_mahogany_plan())
  click_map(tab, at(140, 100))
  expect widths_in(tab, [1, 2, 3, 8, 9, 20]) == ["5", "6.2", "7.5", "13.7", "15", "15"]
  expect not tab.is_visible("Its shade (%)") and not tab.is_visible("Name")
  tab.click("Crowns")
  enter(tab, in_row("Mahogany", "Full width (m)"), "10")
  expect widths_in(tab, [1, 2, 3, 6, 7]) == ["5", "5.8", "6.6", "9.1", "10"]
  expect tab.value("Width today (m)") == "5.0"

  enter(tab, "Width today (m)", "20,5")
  expect widths_in(tab, [1, 2, 20]) == ["20.5", "20.5", "20.5"]
  before = saved_plan(tab)
  enter(tab, "Width today (m)", "41")
  click_map(tab, at(100, 100))
  expect saved_plan(tab) == before and tab.has_text(css(".inspector"), "On target: 23%")
  expect not tab.is_visible(old_switch)
}

test "a kept tree is switched without a question, and starts at the grower's full width" {
  var plan = small_plan()
  plan.crowns.edited[:banana] = plan.crowns.get(:gliricidia)
  plan.plot.set_kept(at(60, 50), true)
  plan.plot.fix_tags()
  tab = open_with(plan)
  click_map(tab, at(60, 50))
  tab.click(old_switch)
  expect tab.texts(css(".inspector h3")) == ["Banana B2"] and tab.is_checked("Keep this tree")
  expect tab.value("Width today (m)") == "7.0"
  tab.click("Undo")
  expect saved_plan(tab) == plan
}

test "an Other tree has its own shade and name, and can't be switched" {
  var plan = small_plan()
  plan.plot.add(old_tree(:other, at(200, 160), 10.0))
  tab = open_with(plan)
  click_map(tab, at(200, 160))
  expect tab.texts(css(".inspector :is(h3, p)"))
    == ["Other O1", "It's a forest or fruit tree, so it's never proposed for removal."]
  expect not tab.is_visible(old_switch)
  for text in ["80", "100", "0"] { enter(tab, "Its shade (%)", text) }
  enter(tab, "Name", " Mango ")
  expect tab.texts(css(".inspector h3")) == ["Mango O1"]
  tab.reload()
  expect saved_plan(tab).plot.plant_at(at(200, 160))?.today
    == OldTree { width: 10.0, density: 80, name: "Mango" }

  // From 1 m away, 98% of its cover lets through 21% of the light.
  click_map(tab, at(200, 150))
  expect tab.has_text(css(".inspector"), "Too much shade: 79%")
}

test "a tree's panel builds on what another tab has made of it unheard" {
  var plan = small_plan()
  plan.plot.add(old_tree(:other, at(200, 160), 10.0))
  tab = open_with(plan)
  click_map(tab, at(50, 90))
  plan.plot.set_today(at(50, 90), OldTree { width: 6.0 })
  tab.store(:local, storage_key, json.encode(plan), is_heard: false)
  tab.click(old_switch)
  expect saved_plan(tab) == plan

  click_map(tab, at(200, 160))
  plan.plot.set_today(at(200, 160), OldTree { width: 10.0, name: "Mango" })
  tab.store(:local, storage_key, json.encode(plan), is_heard: false)
  enter(tab, "Width today (m)", "7")
  expect saved_plan(tab).plot.plant_at(at(200, 160))?.today == OldTree { width: 7.0, name: "Mango" }
}

test "a width that's still being typed goes to its own tree, after a click or a tap on the map" {
  set_time_limit(120s)
  var plan = old_mahogany_plan()
  plan.plot.add(old_tree(:mahogany, at(50, 50), 5.0))
  tab = open_with(plan)
  click_map(tab, at(140, 100))
  tab.type("Width today (m)", "12")
  (spot, fields) = each((at(50, 50), 1), (at(50, 150), 0))
  if each(true, false) { click_map(tab, spot) } else { swipe(tab, spot, spot) }
  wait(1s)
  expect tab.count("Width today (m)") == fields
  if fields > 0 { expect tab.value("Width today (m)") == "5.0" }
  plan.plot.set_today(at(140, 100), OldTree { width: 12.0 })
  expect saved_plan(tab) == plan
}
