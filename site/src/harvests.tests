// Harvests, from a tree's panel to the sheets.
import json
import test_tabs { BrowserTab, css, open_tab, role, wait }
import ./rules/example { example_plan }
import ./rules/ground { Spot }
import ./rules/plant { Plant }
import ./testing/driving {
  choose, click_map, drag, enter, open_file, open_with, saved_plan, store_plan,
}
import ./testing/plans { at, forest_plan, timber_plan, with_harvest }
import ./testing/reading {
  calendar_for, notices, removal_counts, removal_years, rows_in, selected_title, whole_calendar,
}

with test_tabs

const field = "Harvest in year"
const o1 = Spot { x: 70, y: 100 }
const t1 = Spot { x: 270, y: 100 }

// What the panel of the plant at `spot` says in each of those years.
fn stories(tab: BrowserTab, spot: Spot, years: [Int]) -> List<Text> {
  click_map(tab, spot)
  var said = List<Text>()
  for year in years {
    tab.type("Year", "{year}")
    said.append(tab.texts(css(".inspector p")))
  }

  said
}

test "a tree's panel takes a harvest year and says when that is, and the cocoa loses its shade then" {
  set_time_limit(120s)
  tab = open_with(forest_plan())
  click_map(tab, o1)
  expect tab.value(field) == ""
  enter(tab, field, "6")
  expect saved_plan(tab) == with_harvest(forest_plan(), o1, 6)
  expect stories(tab, o1, [5, 6, 7]) == [
    "It's harvested in year 6, and stands until then.",
    "It's harvested in year 6, so it goes at the start of this year.",
    "It was harvested in year 6, so it has gone by this year.",
  ]
  expect stories(tab, at(100, 100), [1, 5, 6, 20])
    == ["On target: 56%", "Too much shade: 56%", "On target: 22%", "On target: 22%"]
}

test "anything but a whole year from 2 to 20 is turned down, and changes nothing" {
  set_time_limit(120s)
  plan = with_harvest(forest_plan(), o1, 6)
  tab = open_with(plan)
  click_map(tab, o1)
  for text in ["1", "21", "7.5", "soon", "7,5", "1,0", "0", "-7", "7 8", "1e1"] {
    enter(tab, field, text)
    expect saved_plan(tab) == plan and tab.is_disabled("Undo")
    tab.focus("Year")
    expect tab.value(field) == "6"
  }

  expect notices(tab).last()
    == "A harvest year is a whole number from 2 to 20. Leave it empty for no harvest."
}

test "a harvest is put off to year 20, canceled by emptying the field, and brought back by Undo" {
  set_time_limit(120s)
  tab = open_with(with_harvest(forest_plan(), o1, 6))
  click_map(tab, o1)
  enter(tab, field, "20")
  expect stories(tab, at(100, 100), [19, 20]) == ["Too much shade: 56%", "On target: 22%"]
  click_map(tab, o1)
  enter(tab, field, "")
  expect saved_plan(tab) == forest_plan()
  tab.click("Field sheets")
  expect whole_calendar(tab) == [] and tab.is_visible("No removals are proposed.")
  tab.click("Plan")
  tab.click("Undo")
  expect tab.value(field) == "20" and saved_plan(tab) == with_harvest(forest_plan(), o1, 20)
  tab.click("Undo")
  expect tab.value(field) == "6"
}

test "in the example, only timber has a harvest field" {
  set_time_limit(120s)
  tab = open_with(example_plan())
  for (spot, title, fields) in [
    (at(30, 30), "Banana B1", 0),
    (at(120, 120), "Gliricidia G1", 0),
    (at(15, 15), "Cocoa C1", 0),
    (at(60, 60), "Terminalia T1", 1),
    (at(180, 60), "Mahogany M1", 1),
  ] {
    click_map(tab, spot)
    expect selected_title(tab) == [title] and tab.count(field) == fields
  }
}

test "a file is refused if it gives a banana a harvest year, or a mahogany year 21" {
  set_time_limit(120s)
  plan = with_harvest(example_plan(), at(180, 60), 20)
  (sound, damaged) =
    each((`"banana"`, `"banana","harvest_year":6`), (`"harvest_year":20`, `"harvest_year":21`))
  tab = open_with(example_plan())
  open_file(tab, json.encode(plan).replace(sound, damaged))
  expect tab.is_visible("That file isn't a shade tree plan.") and saved_plan(tab) == example_plan()
  open_file(tab, json.encode(plan))
  expect saved_plan(tab) == plan
}

test "a kept tree's harvest year is turned down, even if another tab kept it unheard" {
  var plan = timber_plan()
  tab = open_with(plan)
  click_map(tab, t1)
  plan.plot.set_kept(t1, true)
  store_plan(tab, plan, is_heard: each(true, false))
  enter(tab, field, "6")
  expect saved_plan(tab) == plan and tab.value(field) == ""
  expect tab.is_visible("A kept tree isn't harvested. Switch off “Keep this tree” first.")
}

test "keeping a tree cancels its harvest and says so, and one Undo brings that back" {
  set_time_limit(120s)
  plan = with_harvest(timber_plan(), t1, 6)
  (tab, is_by_tool) = (open_with(timber_plan()), each(true, false))
  if is_by_tool { tab.click("Keep") } else { click_map(tab, t1) }
  store_plan(tab, plan, is_heard: each(true, false))
  if is_by_tool { click_map(tab, t1) } else { tab.click("Keep this tree") }
  expect saved_plan(tab).plot.plant_at(t1)
    == Plant { spot: t1, species: :terminalia, is_kept: true }
  expect tab.is_visible(
    "A kept tree isn't harvested, so its harvest in year 6 is canceled. You can undo that."
  )
  tab.click("Undo")
  expect saved_plan(tab) == plan
}

test "the map marks a harvested tree as going and then as gone, and the census as removed" {
  tab = open_with(with_harvest(forest_plan(), o1, 6))
  for (year, crowns, going, gone, row) in [
    (5, 1, 0, 0, "Other 1 0 0 1"),
    (6, 0, 1, 0, "Other 1 0 1 0"),
    (7, 0, 0, 1, "Other 1 0 1 0"),
  ] {
    tab.type("Year", "{year}")
    expect tab.count(css("#map .crown.other")) == crowns
    expect tab.count(css(`#map .removal[transform="translate(70 100)"]`)) == going
    expect tab.count(css(`#map .stump[cx="70"][cy="100"]`)) == gone
    expect tab.count(css("#map .old-trunk")) == 2 - gone and tab.count(css("#harvest")) == going
    expect rows_in(tab, "#census") == ["Mahogany 1 0 0 1", row]
  }
}

test "a year's panel lists its harvest apart from the proposals, whose counts leave it out" {
  tab = open_with(with_harvest(timber_plan(), t1, 6))
  tab.type("Year", "6")
  expect tab.texts(css("#proposal, #proposal + .tags .tag"))
    == ["Remove 1 tree. Cocoa with too much shade falls from 1 to 0.", "B1"]
  expect tab.texts(css("#harvest :is(h3, p, .tag)"))
    == ["Harvest", "Fell 1 tree at the start of the year.", "T1"]
  expect removal_counts(tab) == ["1"] and tab.count(css("#map .removal")) == 2
  tab.click("T1")
  expect selected_title(tab) == ["Terminalia T1"]
}

test "a year's panel lists its whole harvest, even on a plot with no cocoa" {
  var plan = with_harvest(with_harvest(timber_plan(), t1, 5), at(330, 100), 5)
  plan.plot.erase_species(:cocoa)
  tab = open_with(plan)
  expect tab.texts(css("#harvest :is(p, .tag)"))
    == ["Fell 2 trees at the start of the year.", "T1", "T2"]
}

test "the calendar has a year with only a harvest, and the tree is still listed as standing" {
  tab = open_with(with_harvest(forest_plan(), o1, 6))
  tab.click("Field sheets")
  expect whole_calendar(tab)
    == ["Year 6: harvest 1 tree, with 1 left standing", "Harvest", "10 m Other 7 m O1 1"]
  expect tab.is_visible("No removals are proposed.")
  expect rows_in(tab, "#old-trees")
    == ["M1 Mahogany 14 m east, 10 m south 15 m", "O1 Other 7 m east, 10 m south 10 m"]
}

test "the calendar gives a harvest apart from the proposals, and the tree is still ordered" {
  tab = open_with(with_harvest(timber_plan(), t1, 6))
  tab.click("Field sheets")
  expect whole_calendar(tab) == [
    "Year 6: remove 1 tree and harvest 1, with 2 left standing",
    "Proposed removals",
    "5 m Banana 4 m B1 1",
    "Harvest",
    "10 m Terminalia 27 m T1 1",
  ]
  expect not tab.is_visible("No removals are proposed.")
  expect tab.is_visible(role(:table, "Removals in year 6"))
  expect tab.is_visible(role(:table, "Harvest in year 6"))
  expect rows_in(tab, "#order").has("Terminalia seedlings 2 1 3")
}

test "the calendar gives each harvest once, line by line, under its own year" {
  var plan = example_plan()
  for spot in [at(60, 60), at(300, 60), at(60, 180)] { plan.plot.set_harvest_year(spot, 15) }
  tab = open_with(with_harvest(plan, at(180, 180), 20))
  tab.click("Field sheets")
  expect tab.texts(css("#removals h4")) == ["Harvest", "Harvest"]
  expect calendar_for(tab, 15)[2..]
    == ["6 m Terminalia 6 m; 30 m T1–T2 2", "18 m Mahogany 6 m M2 1"]
  expect calendar_for(tab, 20)[2..] == ["18 m Terminalia 18 m T3 1"]
}

test "harvesting the example's M1 changes its calendar, but not its stakes or its order" {
  set_time_limit(120s)
  tab = open_with(example_plan())
  tab.click("Field sheets")
  sheets = tab.texts(css("article"))
  tab.click("Plan")
  click_map(tab, at(180, 60))
  enter(tab, field, "2")
  expect removal_years(tab) == ["3", "4", "5", "6", "7", "8", "11"]
  expect removal_counts(tab) == ["15", "6", "2", "23", "2", "2", "7"]
  tab.click("Field sheets")
  expect calendar_for(tab, 2)
    == ["Year 2: harvest 1 tree, with 76 left standing", "Harvest", "6 m Mahogany 18 m M1 1"]
  expect calendar_for(tab, 11)[0] == "Year 11: remove 7 trees, with 19 left standing"
  expect tab.texts(css("#staking, #order")) == sheets[..2]

  tab.click("Plan")
  enter(tab, field, "")
  tab.click("Field sheets")
  expect tab.texts(css("article")) == sheets and saved_plan(tab) == example_plan()
}

test "with M1 harvested in year 6, the example's census counts it, and its timeline doesn't" {
  set_time_limit(120s)
  tab = open_with(example_plan())
  click_map(tab, at(180, 60))
  enter(tab, field, "6")
  expect removal_counts(tab) == ["16", "6", "2", "22", "2", "2", "7"]
  tab.type("Year", "6")
  expect rows_in(tab, "#census")
    == ["Banana 0 69 46 23", "Gliricidia 0 2 0 2", "Terminalia 0 3 0 3", "Mahogany 0 3 1 2"]
  tab.click("Field sheets")
  expect calendar_for(tab, 6)[0] == "Year 6: remove 22 trees and harvest 1, with 30 left standing"
}

test "the year stays with a tree that's switched, moved and renumbered, and through a file" {
  set_time_limit(120s)
  tab = open_with(with_harvest(timber_plan(), t1, 6))
  for control in ["Field sheets", "Fix the tags", "Plan"] { tab.click(control) }
  click_map(tab, t1)
  tab.click("It's already standing")
  drag(tab, t1, at(260, 100))
  for control in ["Field sheets", "Renumber the tags", "Renumber"] { tab.click(control) }
  tab.reload()
  choose(tab, "Save to a file")

  phone = open_tab("/", browser: "phone")
  open_file(phone, tab.downloads()[0].body)
  click_map(phone, at(260, 100))
  expect phone.value(field) == "6" and phone.is_checked("It's already standing")
  phone.click("Field sheets")
  expect calendar_for(phone, 6)[3..] == ["Harvest", "10 m Terminalia 26 m T1 1"]
}
